// How the page reaches its figures, in a resident's words.
import ../dashboard
import ../rules/figures { Tariff }
import ../rules/season { Month }
import ./wording

pub view Method() {
  <section class="panel method">
    <h2>"How a bill is explained"</h2>
    <dl>
      <dt>"Neighbors"</dt>
      <dd>
        "Only homes that share a wall, a floor or a ceiling count. Those on a diagonal or across "
        "a stairwell don't. Every home has two outside walls, at the front and the back, and a "
        "corner home has a third."
      </dd>
      <dt>"Unheated homes"</dt>
      <dd>
        "A home is unheated in a month only if it was listed as vacant in that month, and its "
        "meter showed no more than the trickle that keeps the pipes from freezing."
      </dd>
      <dt>"Failed meters"</dt>
      <dd>
        "A meter that shows zero or nothing has failed. That home is billed for the average of "
        "the heated ones, is left out of the estimates, and is never counted as a cold neighbor. "
        "Any reading above zero is trusted, so if you know that a meter stopped partway through a "
        "month, blank its reading for that month in the CSV file."
      </dd>
      <dt>"The tariff"</dt>
      <dd id="tariff">
        "{tariffs_in_force()} What's unexplained may be a fault, or just a family that likes it "
        "warm."
      </dd>
    </dl>
  </section>
}

// Months are named only if their tariffs differ.
fn tariffs_in_force() -> Text {
  var months_at = Map<Tariff, List<Month>>()
  for month in dashboard.survey.months_on_record {
    months_at.get_or_insert(dashboard.survey.readings.tariff(month), []).push(month)
  }

  if months_at.keys() is [only] { return "It's {charges(only)}, rounded down to ₩10." }
  sentences =
    months_at.map((tariff, months) => "In {wording.month_list(months)} it's {charges(tariff)}.")
  "{sentences.join(" ")} Each month's bill is rounded down to ₩10."
}

fn charges(tariff: Tariff) -> Text {
  price = tariff.whole_price().map(wording.won) else "₩{tariff.price}"
  "{wording.won(tariff.standing)} a month and {price} a kWh"
}
