// The slugs, which crawl in, look the network over, and bite.
import browser
import math { pi, tau }
import ../hunt { Hunt }
import ../rules/network { Network }
import ./brush { Pen, disc, halo, line, ring }
import ./layout { Layout, Point, heading }

const body_length = 1.5
const skin = "#f08a3c"
const shade = "#8f3f17"

// A slug is this far from its bite when it appears, when it stops to study, and when it eats.
const far = 3.4
const near = 1.7
const touching = 0.42

// The winding way to a bite. `away` points back along it, and is one unit long.
data Approach { bite: Point, away: Point }

fn Approach.at(self, distance: F64) -> Point {
  @bite + @away * distance + @away.quarter_turned() * (0.17 * (2.2 * distance).sin())
}

pub fn paint_hunt(pen: Pen, layout: Layout, network: Network, hunt: Hunt, seconds: F64) {
  if hunt.act() == :studying { paint_survey(pen, layout, network, hunt.progress(:studying)) }
  distance = far
    - (far - near) * eased(hunt.progress(:arriving))
    - (near - touching) * eased(hunt.progress(:closing_in))
    - 0.25 * (3.0 * pi * hunt.progress(:chewing)).sin().abs()
  pen.global_alpha = min(2.5 * hunt.seconds, 1.0)
  for approach in approaches(layout, network, hunt) {
    if hunt.has_reached(:closing_in) { ring(pen, approach.bite, 0.3, 0.045, "#ff6a4d") }
    if hunt.act() == :swallowing { paint_crumbs(pen, approach.bite, hunt.progress(:swallowing)) }
    paint_slime(pen, approach, distance)
    paint_body(pen, approach, distance, seconds)
    paint_eyes(pen, approach, distance, seconds * if hunt.act() == :studying { 8.0 } else { 2.0 })
  }

  pen.global_alpha = 1
}

fn eased(share: F64) -> F64 { share * share * (3.0 - 2.0 * share) }

// Each slug comes from the side on which it hides the least.
fn approaches(layout: Layout, network: Network, hunt: Hunt) -> List<Approach> {
  var obstacles = (network.level.food + network.level.mushrooms).map(pore => layout.spot(pore))
    + network.strands.map(strand => layout.middle(strand))
  var chosen = List<Approach>()
  for strand in hunt.attack.bites {
    ways = List.filled_by(16, i => Approach {
      bite: layout.middle(strand),
      away: heading(tau * F64(i) / 16.0),
    })

    way = ways.min_by(candidate => crowding(layout, candidate, obstacles)) else continue
    obstacles.extend([way.at(0.6), way.at(1.2), way.at(1.8)])
    chosen.push(way)
  }

  chosen
}

fn crowding(layout: Layout, approach: Approach, obstacles: [Point]) -> F64 {
  body = [approach.at(0.7), approach.at(1.5), approach.at(2.5)]
  nearness = body.sum(point => obstacles.sum(other => (-3.0 * point.distance_to(other)).exp()))
  if layout.shows(approach.at(far)) { nearness } else { nearness + 10.0 }
}

fn paint_survey(pen: Pen, layout: Layout, network: Network, progress: F64) {
  for i, strand in network.strands {
    since_seen = 1.3 * progress - F64(i) / F64(network.strands.size)
    if 0.0 < since_seen < 0.3 {
      ring(
        pen,
        layout.middle(strand),
        0.3 - 0.5 * since_seen,
        0.04,
        "rgb(255 154 98 / {1.0 - since_seen / 0.3})",
      )
    }
  }
}

fn paint_crumbs(pen: Pen, bite: Point, progress: F64) {
  halo(pen, bite, 1.6, "255 140 90", 0.8 * (1.0 - progress))
  for crumb in 0..18 {
    flight = heading(2.4 * F64(crumb)) * (progress.sqrt() * (0.5 + 0.05 * F64(crumb)))
    disc(pen, bite + flight, 0.05 * (1.0 - progress), "#c8ffe4")
  }
}

fn paint_slime(pen: Pen, approach: Approach, distance: F64) {
  for length in [1.9, 2.3, 2.7] {
    trail = List.filled_by(20, i => approach.at(distance + length * F64(i) / 19.0))
    line(pen, trail, 0.2, "rgb(190 220 255 / 0.06)")
  }
}

fn paint_body(pen: Pen, approach: Approach, distance: F64, seconds: F64) {
  slices = List.filled_by(48, i => {
    share = F64(i) / 48.0
    ripple = 0.008 * (9.0 * share + 4.0 * seconds).sin()
    (approach.at(distance + body_length * share), 0.02 + 0.2 * (0.8 + 2.34 * share).sin() + ripple)
  })

  for (center, radius) in slices { disc(pen, center + Point(0.0, 0.025), radius + 0.04, shade) }
  for (center, radius) in slices { disc(pen, center, radius, skin) }
  for (center, radius) in slices[9..20] { disc(pen, center, 0.82 * radius, "#d96f28") }
  for freckle in 0..9 {
    (center, radius) = slices[11 + 3 * freckle]
    side = approach.away.quarter_turned() * (0.55 * radius * (2.2 * F64(freckle)).cos())
    disc(pen, center + side, 0.16 * radius, shade)
  }

  sheen = slices[6..26].map(
    ((center, radius)) => center + approach.away.quarter_turned() * (0.7 * radius)
  )
  line(pen, sheen, 0.035, "rgb(255 240 210 / 0.5)")
}

fn paint_eyes(pen: Pen, approach: Approach, distance: F64, waggle: F64) {
  head = approach.at(distance)
  forward = (head - approach.at(distance + 0.2)) * 5.0
  for side in [-1.0, 1.0] {
    eye = head
      + forward * 0.22
      + forward.quarter_turned() * (0.28 * side + 0.05 * (waggle + side).sin())
    line(pen, [head, eye], 0.06, skin)
    disc(pen, eye, 0.085, "#fff6e6")
    disc(pen, eye + forward * 0.025, 0.043, "#1d0f08")
  }
}
