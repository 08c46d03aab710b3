// Each ship's wake, which spreads and fades behind it in the color of the speed that made it.
import graphics as g
import shading { Rgb, Rgba, abs, noise, saturate, smoothstep, srgb }
import ../sea/traffic { Vessel, wake_hours }
import ./lens { Lens }
import ./ribbons { Piece, Spot }

// The legend in style.css has the same colors, at 10, 14, 18 and 22 knots.
const calm = srgb(0x3fe8d2)
const easy = srgb(0xd2f07c)
const brisk = srgb(0xffa538)
const racing = srgb(0xff3524)

pub fn color_of(knots: F32) -> Rgb {
  calm
    .mix(easy, saturate((knots - 10) / 4))
    .mix(brisk, saturate((knots - 14) / 4))
    .mix(racing, saturate((knots - 18) / 4))
}

pub fn draw(edit pass: g.RenderPass, vessels: [Vessel], lens: Lens) {
  var pieces = List<Piece>()
  for vessel in vessels {
    wake = vessel.wake
    ribbons.add(edit pieces, wake.map(ripple => ripple.at), i => {
      age = saturate(wake[i].age / wake_hours)
      reach = (9 + age.sqrt() * wake[i].knots * 1.9) * lens.enlargement()
      freshness = (1 - age) * vessel.presence * saturate(F32(i) / 2)
      (reach, color_of(wake[i].knots).with_alpha(freshness))
    })
  }

  ribbons.draw(edit pass, pieces, spot => foam(spot))
}

// The propeller leaves a streak down the middle, and the bow leaves a wave at each edge. They die
// away by breaking up, since a warm color that's merely thinned over blue water turns brown.
fn foam(spot: Spot) -> Rgba {
  (out, freshness) = (abs(spot.across), spot.color.a)
  churn = noise(spot.at / 7) * 0.6 + noise(spot.at / 17) * 0.4
  width = 0.04 + freshness.powi(3) * 0.6
  streak = smoothstep(width + 0.1, width * 0.3, out) * smoothstep(0, 0.5, freshness + churn - 0.7)
  bow_wave = smoothstep(0.13, 0.02, abs(out - 0.8 - (churn - 0.5) * 0.14))
    * smoothstep(0, 0.9, freshness + churn - 0.85)
  spot.color.rgb().with_alpha(max(streak, bow_wave * 0.6) * saturate(freshness * 4))
}
