// The words and numbers that are shown with the picture.
import shading { vec2 }
import ../draw/chart { Spell }
import ../draw/lens { Lens }
import ../draw/stage { share_of_picture }
import ../rules/cell { Cell }
import ../rules/habitat { Verdict }
import ../rules/lake { Tally }
import ../sim/survey { Phase, Sounding, Survey }
import ../sim/trout { Census, school_size }

table headline(phase: Phase) -> Str {
  :warming       => "Layers are forming"
  :layered       => "The layers are locked apart"
  :cooling       => "The top layer is sinking"
  :turning_over  => "The lake turns over"
  :mixed         => "Stirred to the bottom"
  :stale         => "The bottom is still stale"
  :partly_frozen => "Ice covers part of the lake"
  :frozen        => "Sealed under ice"
  :dry           => "The lake is gone"
}

table explanation(phase: Phase) -> Str {
  :warming       => "The sun warms the top, which makes it lighter and harder for the wind to push down."
  :layered       => "Warm water floats on cold, so fresh oxygen can't get down to where dead algae rot."
  :cooling       => "Chilled water is heavier. It drops from the surface and wears the cold layer away."
  :turning_over  => "Top and bottom weigh about the same, so the wind takes oxygen down and brings nutrients up."
  :mixed         => "The wind stirs right to the bottom, so there's no cold water to hide in on a hot day."
  :stale         => "Top and bottom are close in temperature, but fresh water hasn't reached the bed."
  :partly_frozen => "No oxygen passes through the ice, but some still gets in where the water is open."
  :frozen        => "Water is heaviest at 4 °C, so the coldest stays on top. No oxygen gets in until the thaw."
  :dry           => "Its nutrients are all in the ground. Drag through the earth to dig a new one."
}

pub view Caption(survey: Survey, census: Census) {
  <section class="caption">
    <p class="season">"{survey.season.label} · air {degrees(survey.air)}"</p>
    <h2 aria-live="polite">{headline(survey.phase)}</h2>
    <p class="explanation">{explanation(survey.phase)}</p>
    <p class="trout">"{survey.trout_percent}% of the water suits trout."</p>
    <p class="census">{roll_call(census)}</p>
  </section>
}

fn roll_call(census: Census) -> Text {
  alive = "{census.alive} of {school_size} trout alive."
  losses = [
    (census.heat, "to heat"),
    (census.stale_water, "to stale water"),
    (census.stranded, "stranded"),
  ]
    .filter(((count, _)) => count > 0)
    .map(((count, how)) => "{count} {how}")
  if losses.is_empty() { alive } else { "{alive} Lost: {losses.join(", ")}." }
}

fn degrees(celsius: F64) -> Text { "{celsius.round().to_int_clamped()} °C" }

pub view Nutrients(tally: Tally) {
  <section class="nutrients" aria-label="Where the nutrients are">
    <div class="shares" aria-hidden="true">
      <i class="water" style.flex-grow="{tally.water}"></i>
      <i class="algae" style.flex-grow="{tally.algae}"></i>
      <i class="mud" style.flex-grow="{tally.mud}"></i>
      <i class="land" style.flex-grow="{tally.land}"></i>
    </div>
    <dl>
      <div class="water"><dt>"In the water"</dt><dd>{tally.water.with_commas()}</dd></div>
      <div class="algae"><dt>"In algae"</dt><dd>{tally.algae.with_commas()}</dd></div>
      <div class="mud"><dt>"In the mud"</dt><dd>{tally.mud.with_commas()}</dd></div>
      <div class="land"><dt>"On the land"</dt><dd>{tally.land.with_commas()}</dd></div>
      <div class="total"><dt>"All nutrients"</dt><dd>{tally.total().with_commas()}</dd></div>
    </dl>
  </section>
}

// The strip under the chart.
pub view Seasons(spells: [Spell]) {
  <div class="seasons">
    for k, spell in spells key k {
      <div data-season={spell.season?.name} style.flex-grow="{spell.soundings}">
        if spell.season is some(season) { <span>{season.label}</span> }
      </div>
    }
  </div>
}

// The swatches come from the function that colors the water, so the two can't disagree.
pub view Legend(lens: Lens) {
  <div class="legend">
    <span>{lens.low}</span>
    for step in 0..=24 {
      color = lens.color_at(F32(step) / 24).to_srgb() * 255
      <i style.background-color="rgb({color.r.round()} {color.g.round()} {color.b.round()})"></i>
    }
    <span>{lens.high}</span>
  </div>
}

// Labels down the deepest column. The middle one is left out where it would crowd the others.
pub view Labels(sounding: Sounding) {
  (x, depth) = (F32(sounding.x), F32(sounding.depth))

  <Label x={x} y={3.2}>"Top {summary(sounding.top)}"</Label>
  if depth > 9 {
    <Label x={x} y={depth - 2.2}>"Bottom {summary(sounding.bottom)}"</Label>
  }
  if sounding.trout_rows.get(sounding.trout_rows.size / 2) is some(row)
      and 6 <= row < sounding.depth - 5 {
    <Label class="trout" x={x} y={F32(row)}>"Trout water"</Label>
  }
}

fn summary(cell: Cell) -> Text {
  "{degrees(cell.celsius())} · {cell.oxygen_per_liter().to_fixed(0)} mg/L oxygen"
}

// The water under the pointer, at a place in cells. A cell is a meter deep.
pub data Probe { x: F32, y: F32, cell: Cell }

pub view ProbeLabel(probe: Probe) {
  <Label class="probe" x={probe.x} y={probe.y}>
    <b>"{probe.y.ceil().to_fixed(0)} m down"</b>
    for k, line in findings(probe.cell) key k { <span>{line}</span> }
  </Label>
}

fn findings(cell: Cell) -> List<Text> {
  shown = habitat.to_tenths(cell)
  [
    "{shown.celsius().to_fixed(1)} °C",
    "{shown.oxygen_per_liter().to_fixed(1)} mg/L oxygen",
    advice(habitat.verdict(cell)),
  ]
}

table advice(verdict: Verdict) -> Str {
  :good      => "Good for trout"
  :too_warm  => "Too warm for trout"
  :too_stale => "Too stale for trout"
}

// Words that are pinned to a place in the lake, which is given in cells.
view Label(x: F32, y: F32, children: view(), ...div) {
  place = share_of_picture(vec2(x, y)) * 100

  <div class="label" style.--across="{place.x.round_to(1)}%" style.top="{place.y.round_to(1)}%" ...>
    children()
  </div>
}
