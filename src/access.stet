// Who is calling, and which rows they may reach. A statement takes each table from one of these
// functions, so a handler can't forget the rule.

import error
import json { Json }
import keys
import sql { Row }
import server/auth
import server/db { Tx }
import server/http { SignedIn, Staff }
import server/row
import server/row_ids
import server/tables
import server/verbs
import ./labels { Labels }

// ## Callers

// The roles aren't ranked: an engineer can't upload, and a collector can't read.
pub type Role = merchant | collector | engineer
pub Role is Json
pub Role is Row

// The admin has no account, and only manages the others. The library tells them apart by rank.
const admin_id: Str = "admin"
pub const admin_rank = 1
const account_rank = 0

data TokenOwner is Row { id: Int }

// The admin's token is a setting. Every other is stored, as its hash.
pub fn sign_in(request: http.SignInRequest, admin_token: keys.Key) -> auth.SignIn<Text> {
  proof = auth.verify_key("ADMIN_TOKEN", request.bearer(), admin_token) catch e {
    return auth.key_unavailable(e)
  }

  if proof is not none {
    return auth.by_proof_lookup(proof, _ => :found(copy admin_id, admin_rank))
  }

  auth.by_hash(request.bearer(), hash => {
    owner = Accounts.whole().find_by_token<TokenOwner>("token_hash", hash) else return :unknown
    :found("{owner.id}", account_rank)
  })
}

data Account is Row { id: Int, role: Role, merchant: Text? }

// The admin has no account, so is refused.
fn account_of(caller: SignedIn<Text>, edit tx: Tx) -> Account {
  if caller.id == admin_id { fail error.forbidden() }
  row.required(tx.one<Account>("select * from {Accounts.readable(caller.owner())}"))
}

// Someone who may upload counts.
pub check Collector { pub readonly id: Int }

pub Collector is verbs.Caller<Text> {
  checks = ["collector"]

  fn admit(take by: SignedIn<Text>, _: (), edit tx: Tx) -> Collector {
    account = account_of(by, edit tx)
    if account.role != :collector { fail error.forbidden() }
    Collector { id: account.id }
  }
}

// Someone who may read and change incidents.
pub check Engineer {}

pub Engineer is verbs.Caller<Text> {
  checks = ["engineer"]

  fn admit(take by: SignedIn<Text>, _: (), edit tx: Tx) -> Engineer {
    claim if succeeds {
      any account_of(_, _) returned account { account.role is :engineer }
    }

    if account_of(by, edit tx).role != :engineer { fail error.forbidden() }
    Engineer {}
  }
}

// Someone who may examine traffic. An engineer may examine all of it, and a merchant their own.
pub check Analyst { pub readonly only_merchant: Text? }

pub Analyst is verbs.Caller<Text> {
  checks = ["engineer or merchant"]

  fn admit(take by: SignedIn<Text>, _: (), edit tx: Tx) -> Analyst {
    // Only an engineer's account is let past the limit of its own label.
    claim if succeeds {
      any account_of(_, _) returned account {
        (account.role is :engineer and result.only_merchant is none)
          or (account.role is :merchant
            and account.merchant is not none
            and result.only_merchant == account.merchant)
      }
    }

    account = account_of(by, edit tx)
    match account.role {
      :engineer => Analyst { only_merchant: none }
      :merchant => {
        merchant = account.merchant else panic("a constraint gives each merchant a label")
        Analyst { only_merchant: merchant }
      }
      :collector => fail error.forbidden()
    }
  }
}

// The traffic that a question is about: one merchant's, or everyone's. If it `is_compared`, the
// caller is also shown sums of the other merchants' counts.
pub check Scope { pub readonly merchant: Text?, pub readonly is_compared: Bool }

// The merchant that was asked for, or else all that the analyst may examine.
pub fn Analyst.scope(self, asked_for: Text?) -> Scope {
  // Whether it's refused doesn't depend on any counts, or on whether that merchant exists.
  claim fails
    == (@only_merchant is not none and asked_for is not none and asked_for != @only_merchant)
  claim if succeeds {
    result.merchant == if @only_merchant is none { asked_for } else { @only_merchant }
  }

  // A merchant gets no comparison, since even a sum may be all one competitor's.
  claim if succeeds {
    result.is_compared == (@only_merchant is none and asked_for is not none)
  }

  own = @only_merchant else return Scope { merchant: asked_for, is_compared: asked_for is not none }
  if asked_for is some(other) and other != own {
    fail error.forbidden("a merchant can only examine their own traffic")
  }

  Scope { merchant: own, is_compared: false }
}

pub fn Scope.has(self, labels: Labels) -> Bool { @merchant is none or @merchant == labels.merchant }

// ## Tables

pub type Accounts {}

Accounts is tables.OfMember {
  name = "account"
  member_column = "id"
}

pub fn accounts_for_admin(admin: Staff<Text>) -> sql.Writable<Accounts, sql.Everyone> {
  Accounts.whole().for_staff(admin)
}

pub type MinuteCounts {}
MinuteCounts is tables.Shared { name = "minute_count" }

pub fn counts_from(collector: Collector) -> sql.Writable<MinuteCounts, sql.Everyone> {
  MinuteCounts.rows().restrict_to("collector_id = {collector.id}")
}

pub fn counts_in(scope: Scope) -> sql.Rows<MinuteCounts> {
  merchant = scope.merchant else return MinuteCounts.rows().read_only()
  MinuteCounts.rows().where("merchant = {merchant}").read_only()
}

// The other merchants' counts.
pub fn counts_beside(scope: Scope) -> sql.Rows<MinuteCounts> {
  proved require scope.is_compared

  merchant = scope.merchant else panic("only one merchant's traffic is compared")
  MinuteCounts.rows().where("merchant <> {merchant}").read_only()
}

pub type Incidents {}
Incidents is tables.Shared { name = "incident" }

pub Incidents is row_ids.Table {
  Key = Int
  fn column() -> row_ids.Column { Incidents.whole().ids_in("id") }
}

pub fn incidents_for(_engineer: Engineer) -> sql.Writable<Incidents, sql.Everyone> {
  Incidents.rows()
}

// Those that could cover any of the scope's traffic.
pub fn incidents_in(scope: Scope) -> sql.Rows<Incidents> {
  merchant = scope.merchant else return Incidents.rows().read_only()
  Incidents.rows().where("merchant is null or merchant = {merchant}").read_only()
}
