// The controls for the knots and the slime, and what the posts are set to.
import ../rules/body { Body, Waypoint }
import ../rules/knot { Girth, Kind, Tie }
import ../rules/tuning { KnotCount, Slime, Tuning, speed }
import ../shapes/plane { point }
import ../world
import ./hagfish { Hagfish }
import ./wording

live tie = world.tuning.tie

fn set_tie(tie: Tie) { world.retune(Tuning { ..world.tuning, tie }) }

pub view Dials() {
  live has_older_knots =
    world.scene.engine.train.knots.any(knot => knot.tie != @tie and not knot.is_off())

  <section class="dials" aria-label="Tuning">
    <p class="swing">"Posts" <small>{wording.effects(world.pattern.swing)}</small></p>
    <fieldset>
      <legend>
        "Knot"
        if @has_older_knots { <small>"Changes with the next one tied"</small> }
      </legend>
      for kind in Kind.all { <KindChoice kind={kind}/> }
    </fieldset>
    <Dial
      name="Knot size"
      reading="{@tie.girth.label}, pries {@tie.bite().with_noun("tile", "tiles")}"
      notch={Int(@tie.girth) + 1}
      notches={Girth.all.size}
      on.turn={set_tie(Tie { ..@tie, girth: Girth.all[value - 1] })}
    />
    <Dial
      name="Knots"
      reading="{world.tuning.knots} to a stroke"
      notch={world.tuning.knots}
      notches={tuning.most_knots}
      on.turn={world.retune(Tuning { ..world.tuning, knots: value })}
    />
    <Dial
      name="Slime"
      reading={wording.climbing_time(world.tuning.slime)}
      notch={world.tuning.slime}
      notches={tuning.thickest_slime}
      on.turn={world.retune(Tuning { ..world.tuning, slime: value })}
    />
  </section>
}

view KindChoice(kind: Kind) {
  <label class="kind">
    <input
      type="radio"
      name="kind"
      checked={@tie.kind == kind}
      on.change={set_tie(Tie { ..@tie, kind })}
    />
    <svg viewBox="-100 {if kind == :simple { -69 } else { -45 }} 200 90" aria-hidden="true">
      <Hagfish body={sample(kind)} slime={1}/>
    </svg>
    {kind.label}
  </label>
}

// A straight hagfish with one knot in it, whose ends are out of the picture.
fn sample(kind: Kind) -> Body {
  var track: List<Waypoint> = [Waypoint { at: point(-200.0, 0.0) }]
  track.extend(kind.shape())
  track.push(Waypoint { at: point(200.0, 0.0) })
  Body.lay(track)
}

view Dial(name: Str, reading: Str, notch: Int, notches: Int, on.turn: Int) {
  <label class="dial">
    <span>{name}</span>
    <small>{reading}</small>
    <input
      type="range"
      min="1"
      max={notches}
      aria-label={name}
      aria-valuetext={reading}
      value={notch}
      on.input={on.turn(value)}
    />
  </label>
}
