// The page: a picture of the lake, which page/play.stet runs, and the readings around it.
import browser
import shading { Vec2, vec2 }
import widgets/tabs
import ./page/arrows
import ./page/controls { Chores, Controls, Hints, LensTabs }
import ./page/hand { Touch }
import ./page/play
import ./page/readings { Caption, Labels, Legend, Nutrients, ProbeLabel, Seasons }
import ./page/session { Session }
import ./rules/lake { Lake }
import ./sim/basin { Basin }
import ./sim/world { World }

// The claims about oxygen are on these two steps and on the session's orders, so the page has no
// other way to change the lake.
claim never uses Lake.step except [World.step]
claim never uses Lake.dig except [Basin.step]
claim never uses Lake.fill except [Basin.step]
claim never uses Lake.aerate except [Session.obey]

var screen: HTMLCanvasElement? = none
var chart: HTMLCanvasElement? = none

task run_lake {
  run while @screen is some(canvas) and @chart is some(chart)

  await play.run(canvas, chart)
}

fn place_of(event: PointerEvent) -> Vec2 {
  vec2(F32(event.x / max(event.width, 1.0)), F32(event.y / max(event.height, 1.0)))
}

fn touch(event: PointerEvent, kind: Touch) { play.order(:touch(event.id, kind)) }

view Page() {
  <main class="dark" on.keydown={controls.press(event)}>
    <Picture/>
    if play.survey is some(survey) and play.census is some(census) {
      <div class="readings">
        <Caption survey={survey} census={census}/>
        <Nutrients tally={survey.nutrients}/>
      </div>
    }
    <footer class="bar">
      <h1>"The Lake Turns Over"</h1>
      <LensTabs/>
      <Controls/>
      <Chores/>
      <figure class="chart">
        <figcaption>"The deepest water over the past year"</figcaption>
        <canvas aria-hidden="true" on.mount={@chart = element}></canvas>
        <Seasons spells={play.spells}/>
      </figure>
    </footer>
  </main>
}

view Picture() {
  <tabs.Panel
    id="lens"
    class="picture"
    on.keydown={arrows.press(event)}
    on.keyup={arrows.release(event)}
    on.blur={arrows.put_away()}
  >
    <canvas
      role="img"
      aria-label="A cutaway lake. Drag the sun to change the season, drag across the water to make wind, or drag the lake's bed to carve it. The arrow keys point, and with Shift they drag."
      data-tool={play.tool?.name}
      on.mount={@screen = element}
      on.pointerdown={if event.button == 0 { touch(event, :press(place_of(event))) }}
      on.pointermove={touch(event, :move(place_of(event)))}
      on.pointerup={touch(event, :release)}
      on.pointerleave={touch(event, :leave)}
      on.pointercancel={touch(event, :leave)}
    ></canvas>
    if play.survey?.sounding is some(sounding) { <Labels sounding={sounding}/> }
    if play.has_gpu == true { <Hints/> }
    if play.lens != :natural { <Legend lens={play.lens}/> }
    <arrows.Marker/>
    if play.probe is some(probe) { <ProbeLabel probe={probe}/> }
    if play.has_gpu == false { <p class="alert">"This page needs WebGPU."</p> }
  </tabs.Panel>
}
