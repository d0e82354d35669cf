// A picture of one minute, with each tube inside its bag, its cooler and its keeper's box.
import icons { Icon }
import ../chart/scenes { Bags, Keeper, Vial, scene_at }
import ../desk
import ../playhead
import ../rules/climate { evidence_at }
import ../rules/entry { Name }
import ../text/clock
import ../text/tube_numbers
import ../text/words

pub view ScenePanel() {
  live scene = scene_at(desk.book, desk.trips, playhead.minute)

  <section class="paper scene" aria-label="Where everything was">
    <Controls/>
    for i, (keeper, coolers) in @scene.underway.map((keeper, coolers) => (keeper, coolers)) key i {
      <div class="keeper" class.unsigned={keeper is not :person(_)}>
        <KeeperName keeper={keeper}/>
        for j, (cooler, bags) in coolers.map((cooler, bags) => (cooler, bags)) key j {
          <Cooler name={cooler} bags={bags}/>
        }
      </div>
    }
    if @scene.underway.is_empty() {
      <p class="muted">"No tube is on its way."</p>
    } else {
      <small>"Under each tube is its warm time so far."</small>
    }
    <Elsewhere label="Still to come" tubes={@scene.waiting}/>
    <Elsewhere label="Delivered" tubes={@scene.delivered}/>
  </section>
}

view Controls() {
  <header>
    <h2>"At {clock.time(playhead.minute)}"</h2>
    <button class="small" on.click={playhead.play_or_pause()}>
      if playhead.is_playing {
        <Icon name={icons.pause}/> "Pause"
      } else {
        <Icon name={icons.play}/> "Play"
      }
    </button>
    <input
      type="range"
      aria-label="Minute shown"
      aria-valuetext={clock.time(playhead.minute)}
      min={playhead.scale.from}
      max={playhead.last_minute}
      value={Int(playhead.minute)}
      on.input={playhead.go_to(value)}
    />
  </header>
}

view KeeperName(keeper: Keeper) {
  <h3>
    <Icon name={if keeper is :person(_) { icons.user_check } else { icons.user_x }}/>
    match keeper {
      :person(name) => "With {name}"
      :left_at(place) => "Unsigned, at {place}"
      :nobody => "Unsigned, place unknown"
    }
  </h3>
}

view Cooler(name: Name?, bags: Bags) {
  <div class="box" class.no-cooler={name is none}>
    <h4>
      if name is some(cooler) {
        <span>{cooler}</span>
        <small>{temperature(cooler)}</small>
      } else {
        <span>"Outside any cooler"</span>
      }
    </h4>
    <div class="bags">
      for i, (bag, vials) in bags.map((bag, vials) => (bag, vials)) key i {
        <div class="bag" class.no-bag={bag is none}>
          <small>{bag else "No bag"}</small>
          <div class="vials">
            for vial in vials { <Tube vial={vial}/> }
          </div>
        </div>
      }
    </div>
  </div>
}

fn temperature(cooler: Name) -> Text {
  match evidence_at(desk.book, cooler, playhead.minute) {
    :between(before, after) => "{words.number(before.degrees)} → {words.temperature(after.degrees)}"
    :lone(only) => words.temperature(only.degrees)
    :missing => "no evidence"
  }
}

view Tube(vial: Vial) {
  live text =
    "Tube {vial.tube}: {words.condition(vial.condition)}, {vial.warm_so_far} min warm so far"

  <span class="vial {vial.condition.name}" role="img" aria-label={@text} data-tip={@text}>
    <i></i>
    <span class="tube-number">{vial.tube}</span>
    if vial.warm_so_far > 0 { <b class="warm">"{vial.warm_so_far} min"</b> }
  </span>
}

view Elsewhere(label: Str, tubes: [Name]) {
  if not tubes.is_empty() {
    <p class="elsewhere">"{label}: {tube_numbers.summarize(tubes)}"</p>
  }
}
