// A picture of the open fridge at one dial setting, with the tortoise on the best shelf.
import widgets/tabs
import ./dial_setting { DialSetting }
import ./findings { Finding }
import ./notebook
import ./tortoise { Tortoise }
import ./trial { Place }
import ./verdict

const shelf_height = 52
const first_shelf_top = 22

pub view Fridge() {
  var chosen: DialSetting? = none
  live dial = notebook.dials.first_where(it => it == @chosen)
    else notebook.advised?.dial
    else notebook.dials.last()

  if @dial is some(dial) {
    <div class="fridge stack">
      <tabs.Tabs
        id="dials"
        aria-label="Dial setting"
        items={notebook.dials}
        selected={dial}
        on.select={@chosen = value}
      >
        view label(setting) { "Dial {setting}" }
      </tabs.Tabs>
      <tabs.Panel id="dials"><Cabinet dial={dial}/></tabs.Panel>
    </div>
  }
}

view Cabinet(dial: DialSetting) {
  live here = findings.at_dial(notebook.all_findings, dial)
  live shelves = Place.all.filter(place => is_drawn(place))
  live spacing = 6 * shelf_height / @shelves.size

  <svg class="drawing" viewBox="0 0 400 368" role="img" aria-label="The fridge at dial {dial}">
    <path class="feet" d="M34 360h26M224 360h26"/>
    <path class="case" d="M284 14 384 2Q396 1 396 14V342Q396 355 384 354L284 342Z"/>
    <rect class="case" x="2" y="6" width="280" height="346" rx="20"/>
    for i, place in @shelves key place {
      <g transform="translate(18 {first_shelf_top + i * @spacing})">
        <Shelf
          place={place}
          finding={@here.first_where(it => it.spot.place == place)}
          height={@spacing - 4}
        />
      </g>
    }
    <DoorRack finding={@here.first_where(it => it.spot.place == :door)}/>
  </svg>
}

// Every fridge has a top, a middle and a bottom. The other shelves are drawn once they're used.
fn is_drawn(place: Place) -> Bool {
  match place {
    :top | :middle | :bottom => true
    :upper | :lower | :drawer => notebook.all_findings.any(it => it.spot.place == place)
    :door | :outside => false
  }
}

view Shelf(place: Place, finding: Finding?, height: Int) {
  <g class="shelf" data-place={place.name} data-standing={standing_of(finding)}>
    <rect width="248" height={height} rx="8"/>
    <path class="rail" d="M2 {height - 2}H246"/>
    <text class="name" x="14" y={height / 2 - 5}>{place.label}</text>
    <text class="reach" x="14" y={height / 2 + 13}>{reach(finding)}</text>
    if is_advised(finding) {
      <g class="advised" transform="translate(166 {height - 40})"><Tortoise/></g>
    } else if standing_of(finding) is some(standing) {
      <text class="standing" x="236" y={height / 2 - 5} text-anchor="end">{standing.label}</text>
    }
  </g>
}

view DoorRack(finding: Finding?) {
  <g class="shelf rack" data-place="door" data-standing={standing_of(finding)} text-anchor="middle">
    <rect x="292" y="120" width="96" height="110" rx="8"/>
    <path class="rail" d="M294 228H386"/>
    <text class="name" x="340" y="152">{Place.door.label}</text>
    <text class="reach" x="340" y="172">{reach(finding)}</text>
    if is_advised(finding) {
      <g class="advised" transform="translate(308 190)"><Tortoise/></g>
    } else if standing_of(finding) is some(standing) {
      <text class="standing" x="340" y="204">{standing.label}</text>
    }
  </g>
}

fn is_advised(finding: Finding?) -> Bool {
  finding is not none and finding?.spot == notebook.advised
}

fn standing_of(finding: Finding?) -> verdict.Standing? {
  verdict.standing(try finding, notebook.all_findings, try notebook.limits)
}

fn reach(finding: Finding?) -> Text {
  tested = finding else return "Not tested"
  coldest = tested.coldest else return "All left out"
  warmest = tested.warmest else return "Down to {notebook.scale.show(coldest.temperature)}"
  "{notebook.scale.number(coldest.temperature)} to {notebook.scale.show(warmest.temperature)}"
}
