// The panel that lists the resonances which two parts share, and offers a joint for one of them.
import fields
import icons { Icon }
import extra/data_table
import ../rules/forecast { Forecast }
import ../rules/instrument { Joint, Place }
import ../rules/parts { Part, PartId }
import ../rules/pitch
import ../rules/shapes { mode_count }
import ../rules/sharing { Match, Partners }
import ../state/comparing
import ../state/editing
import ../state/forecasting
import ../state/playing
import ../state/workshop
import ./controls { PartName }
import ./spectrum { Spectrum }

pub view Resonances() {
  <section class="panel resonances" aria-label="Shared resonances" tabindex="-1">
    <h2>"Shared resonances"</h2>
    if comparing.partners is some(partners) {
      <div class="partners">
        <PartPicker
          label="First partner"
          chosen={partners.first.id}
          on.pick={comparing.compare(value, partners.second.id)}
        />
        <span class="muted">"and"</span>
        <PartPicker
          label="Second partner"
          chosen={partners.second.id}
          on.pick={comparing.compare(partners.first.id, value)}
        />
      </div>
      <Spectrum partners={partners}/>
      if comparing.focus is some(pair) {
        <SharedTable partners={partners}/>
        <Advice partners={partners} pair={pair}/>
      } else {
        <p class="advice">
          "None of their resonances are within {sharing.tolerance} cents of each other, so a soft spring would pass very little."
        </p>
      }
      <NearMiss partners={partners}/>
    } else {
      <p class="muted">"It takes two parts to share a resonance."</p>
    }
  </section>
}

view PartPicker(label: Str, chosen: PartId, on.pick: PartId) {
  // The list is the browser's own, and the page doesn't hear a key that's let go while it's open.
  <select
    aria-label={label}
    value={chosen}
    on.change={on.pick(value)}
    on.focus={playing.release_keys()}
  >
    for part in workshop.design.parts { <option value={part.id}>{part.name()}</option> }
  </select>
}

data Row { position: Int, hertz: F64, numbers: Text, cents: Int, coupling: Int? }
Row is fields.Fields

fn row_at(partners: Partners, position: Size) -> Row {
  pair = comparing.shared[position]
  Row {
    position,
    hertz: partners.first.hertz(pair.first),
    numbers: "{pair.first + 1} & {pair.second + 1}",
    cents: pair.cents,
    coupling: comparing.coupling(pair),
  }
}

view SharedTable(partners: Partners) {
  // One page has room for every possible pair.
  var query = data_table.Query { page_size: mode_count * mode_count }
  live columns = [
    data_table.column("hertz", "Frequency"),
    data_table.column("numbers", "Numbers", sortable: false),
    data_table.column("cents", "Apart", numeric: true),
    data_table.column("coupling", "Coupled", numeric: true),
  ]
  live rows = List.filled_by(comparing.shared.size, position => row_at(partners, position))
  live table =
    data_table.table(@rows, row => row.numbers, @columns, @query, on.query: @query = value)

  <data_table.Table table={@table} label="Resonances in common" cards={false} class="shared">
    view cell(row, field) {
      pair = comparing.shared.get(row.position) else return
      match field {
        "hertz" => <label class="choice">
          <input
            type="radio"
            name="resonance"
            checked={comparing.focus == pair}
            on.change={comparing.choose(pair)}
          />
          "{row.hertz.to_fixed(0)} Hz"
        </label>
        "numbers" => "{row.numbers}"
        "cents" => "{pitch.signed_cents(row.cents)}"
        else => if row.coupling is some(percent) {
          "{percent}%"
        } else {
          <span class="muted">"no joint"</span>
        }
      }
    }
  </data_table.Table>
}

view Advice(partners: Partners, pair: Match) {
  hertz = partners.first.hertz(pair.first).to_fixed(0)

  <p class="advice">
    if comparing.suggestion is some(joint) {
      "To pass {hertz} Hz best, join "
      <Whereabouts part={partners.first} place={joint.from}/>
      " to "
      <Whereabouts part={partners.second} place={joint.to}/>
      "."
      if partners.opposes(pair, workshop.design, joint.from.spot, joint.to.spot) {
        " It would pull against the joints that they have, so cut those first."
      } else if not editing.has_room_for_joint {
        " You'll have to cut another joint first."
      }
    } else {
      "A joint already sits where both parts move the most at {hertz} Hz."
    }
  </p>
  <p class="forecast" aria-live="polite">
    match forecasting.outlook {
      none => {}
      some(:awaited) => <span class="muted">"Working out how much passes…"</span>
      some(:known(found)) => <Figures
        found={found}
        existing={partners.best_placed(pair, workshop.design)}
      />
      some(:unavailable) => <span class="caution">
        "This browser couldn't work out how much passes, and it may be little."
      </span>
    }
  </p>
  <div class="row">
    if comparing.suggestion is some(joint) {
      <button
        class="primary"
        disabled={not editing.has_room_for_joint or forecasting.outlook is some(:awaited)}
        on.click={editing.join(as_advised(joint))}
      >
        <Icon name={icons.spline}/>"Join them there"
      </button>
    }
    if pair.cents != 0 and partners.in_tune(pair) is not none {
      <button on.click={comparing.tune(pair)}>"Tune exactly"</button>
    }
  </div>
}

fn as_advised(joint: Joint) -> Joint {
  some(:known(found)) = forecasting.outlook else return joint
  Joint { ..joint, stiffness: found.stiffness }
}

view Figures(found: Forecast, existing: Size?) {
  amount = if found.percent() is some(percent) { "{percent}%" } else { "under 1%" }

  if existing is some(index) {
    "Joint {index + 1} passes " <b>{amount}</b> "."
  } else {
    "At stiffness {found.stiffness}, it will pass " <b>{amount}</b> "."
  }
  if found.trouble is some(trouble) {
    <span class="caution">
      match trouble {
        :needs(stiffness) => " At stiffness {stiffness}, it would reach 20%."
        :out_of_tune => " Little will pass, because they're out of tune."
        :fades => " Little will pass, because the resonance fades too fast."
        :unexplained => " Little will pass."
      }
    </span>
  }
}

view Whereabouts(part: Part, place: Place) {
  (x, y) = (F64(place.spot.x) / 10.0, F64(place.spot.y) / 10.0)

  <PartName part={part}/>
  if part.kind.is_flat {
    " ({x.to_fixed(1)}% across, {y.to_fixed(1)}% down)"
  } else {
    " ({x.to_fixed(1)}% along)"
  }
}

view NearMiss(partners: Partners) {
  pair = partners.near_miss() else return
  (from, to) = (partners.second.hertz(pair.second), partners.first.hertz(pair.first))

  <p class="near-miss muted">
    <span>
      "Or move {partners.second.name()}'s {from.to_fixed(0)} Hz onto {partners.first.name()}'s {to.to_fixed(0)} Hz."
    </span>
    <button class="small" on.click={comparing.tune(pair)}>"Retune"</button>
  </p>
}
