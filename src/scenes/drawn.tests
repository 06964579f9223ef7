// Compares the server with model.tests, on drawn uploads, incidents and questions.
import json
import random { Rng }
import time
import ../labels { Labels }
import ../main { with_server }
import ../model { Model, Question }
import ../report
import ./clients { add_account, incident, record, upload }
import ./sample_counts { Count, count_of, noon }

with main

// Within two minutes of noon, so that counts fall on both sides of a window's ends.
fn draw_minute(edit rng: Rng, weeks_ago: Int) -> Moment {
  (time.parse(noon) else panic("noon is a time")) - 168h * weeks_ago + 1m * (rng.below(5) - 2)
}

fn draw_count(edit rng: Rng) -> model.Count {
  values = ["upi card", "HDFC hdfc", "MH KA", "5.1 5.10", "acme Acme"].map(
    choices => choices.words().list()[rng.below(2)]
  )
  labels = Labels {
    method: values[0],
    bank: values[1],
    region: values[2],
    app_version: values[3],
    merchant: values[4],
  }

  weeks_ago = if rng.chance(0.7) { rng.below(3) } else { rng.below(15) - 1 }
  attempts = [0, 7, 1_000, 1_000_000_000][rng.below(4)]
  model.Count {
    minute: draw_minute(edit rng, weeks_ago),
    labels,
    attempts,
    failures: rng.below(attempts + 1),
  }
}

fn draw_question(edit rng: Rng) -> Question {
  from = draw_minute(edit rng, rng.below(2))
  Question {
    from,
    to: from + [1m, 3m, 168h - 1m, 168h][rng.below(4)],
    weeks: [1, 2, 4, 12][rng.below(4)],
    merchant: if rng.chance(0.5) { none } else { "acme" },
  }
}

// Its ends may be in different weeks.
fn draw_incident(edit rng: Rng) -> model.Incident {
  from = draw_minute(edit rng, [0, 1, 1, 2, 3, 13][rng.below(6)])
  length = [1m, 2m, 5m, 168h, 168h * 2 + 1m, 168h * 14][rng.below(6)]
  var labels = json.decode<Map<Text, Text>>(json.encode(draw_count(edit rng).labels))
  share = [0.2, 0.4, 0.8][rng.below(3)]
  labels.retain((_, _) => rng.chance(share))
  model.Incident { from, to: from + length, labels }
}

fn as_uploaded(drawn: model.Count) -> Count {
  Labels { method, bank, region, app_version, merchant } = drawn.labels
  count_of(
    "{drawn.minute}",
    [method, bank, region, app_version, merchant],
    drawn.attempts,
    drawn.failures,
  )
}

test "each reply is the report of the cells that a plain list of the uploads gives" (seed: Int) {
  set_time_limit(120s)
  with_server(() => {
    var rng = random.new(seed), saved = Model()
    collectors = [add_account("east", "collector"), add_account("west", "collector")]
    (eve, acme) = (add_account("eve", "engineer"), add_account("acme", "merchant"))
    for _ in 0..8 {
      // Most uploads have no repeats, and many of their counts replace earlier ones.
      var counts = List.filled_by(40, _ => draw_count(edit rng))
      if rng.chance(0.8) {
        counts = Map.of(counts, each => ((each.minute, each.labels), each)).values()
      }

      by = rng.below(2)
      expect upload(collectors[by], counts.map(as_uploaded)).status()
        == if saved.upload(by, counts) { 200 } else { 400 }

      for _ in 0..rng.below(3) {
        drawn = draw_incident(edit rng)
        _ = record(eve, incident(json.encode(drawn.labels), "{drawn.from}", "{drawn.to}"))
        saved.incidents.push(drawn)
      }

      (question, limit) = (draw_question(edit rng), 1 + rng.below(10))
      path =
        "/explanation?from={question.from}&to={question.to}&weeks={question.weeks}&limit={limit}"
      reply = (if question.merchant is none { eve } else { acme }).get(path)
      if saved.cells(question).all(cell => cell.history.attempts == 0) {
        expect reply.text_at("code") == "no_history"
      } else {
        (kept, summary) = saved.apply_incidents(question)
        var expected = report.of(kept.cells(question), limit, summary)
        expect reply.body == json.encode(expected)

        sums = saved.elsewhere(question, expected.slices.map(entry => entry.labels))
        for at, edit entry in expected.slices { entry.elsewhere = sums[at] }
        expect eve.get("{path}&merchant={question.merchant else ""}").body == json.encode(expected)
      }
    }
  })
}
