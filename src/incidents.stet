// Engineers record known outages, so that they don't count as usual.
import error
import json { Json }
import sql { Row }
import server/db { Page, Tx }
import server/http { Created }
import server/owned
import server/row
import server/row_ids { Id }
import server/verbs { Verbs }
import ./access { Engineer, Incidents }
import ./labels { SomeLabels }
import ./minutes { Minute }

pub fn add_routes(edit router: http.Router<Text>) {
  router.read("GET /incidents", list_incidents)
  router.change("POST /incidents", add_incident)
  router.change("PUT /incidents/:id", replace_incident)
  router.change("DELETE /incidents/:id", remove_incident)
}

data StoredIncident is Row {
  id: Id<Incidents>,
  title: Text,
  starts_at: Minute,
  ends_at: Minute,
  labels: SomeLabels,
}

data Incident is Json { id: Id<Incidents>, title: Text, from: Text, to: Text, labels: SomeLabels }
Incident is row_ids.Searchable { skip labels }

fn StoredIncident.shown(self) -> Incident {
  (from, to) = (minutes.text_of(@starts_at), minutes.text_of(@ends_at))
  Incident { id: @id, title: @title, from, to, labels: @labels }
}

data Filter is http.Query { from: Minute?, to: Minute? }

fn list_incidents(engineer: Engineer, filter: Filter, paging: owned.Wanted<100>) -> Page<Incident> {
  var rows = access.incidents_for(engineer)
  if filter.from is some(from) { rows = rows.where("ends_at > {from}") }
  if filter.to is some(to) { rows = rows.where("starts_at < {to}") }
  page = db.page<StoredIncident>(rows, "id", paging.page())
  Page { items: page.items.map(stored => stored.shown()), next: page.next }
}

type Title = Text where 1 <= it.char_count() <= 200

data NewIncident is Json { title: Title, from: Minute, to: Minute, labels: SomeLabels }
  where from < to, "has to end after it starts"

fn NewIncident.columns(self) -> sql.Assign<Incidents, sql.Everyone> {
  """
    title = {@title}, starts_at = {@from}, ends_at = {@to},
    method = {@labels.method}, bank = {@labels.bank}, region = {@labels.region},
    app_version = {@labels.app_version}, merchant = {@labels.merchant}
    """
}

fn add_incident(engineer: Engineer, edit tx: Tx, new: NewIncident) -> Created<Incident> {
  added = tx.execute_one<StoredIncident>(
    "insert into {access.incidents_for(engineer)} set {new.columns()} returning *"
  )
  Created(row.required(added).shown())
}

fn replace_incident(
  engineer: Engineer,
  edit tx: Tx,
  id: Id<Incidents>,
  new: NewIncident,
) -> Incident {
  replaced = tx.execute_one<StoredIncident>(
    "update {access.incidents_for(engineer)} set {new.columns()} where id = {id} returning *"
  )
  error.found(replaced).shown()
}

fn remove_incident(engineer: Engineer, edit tx: Tx, id: Id<Incidents>) {
  tx.must_change("delete from {access.incidents_for(engineer)} where id = {id}")
}
