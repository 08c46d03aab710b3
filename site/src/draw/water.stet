// What moves on the surface: ripples, surf and the shadows of clouds.
import shading { Rgb, Rgba, Vec2, exp, noise, saturate, sin, smoothstep, srgb, vec2 }

const foam = srgb(0xbfe6e6)

// `texel` is the terrain's at this place, and `time` is in seconds of watching.
pub fn surface(texel: Rgba, at: Vec2, time: F32) -> Rgb {
  miles = texel.a
  wet = saturate(miles / 3)
  swell = noise(at.rotate(vec2(0.9, 0.4)) / vec2(46, 13) + vec2(0.05, 0.5) * time)
  chop = noise(at.rotate(vec2(0.8, -0.6)) / vec2(27, 11) - vec2(0.1, 0.4) * time)
  cloud = smoothstep(0.45, 0.85, noise(at / 620 - vec2(0.022, 0.006) * time))
  surf = smoothstep(0.5, 1, sin(miles * 0.55 + time * 1.3 + swell * 2.5)) * exp(-max(miles, 0) / 9)
  ripples = (swell * chop - 0.25) * 0.3 + (swell * chop).powi(6) * 0.9 * (1 - cloud)
  (texel.rgb() * (1 + ripples * wet) + foam * (surf * wet * 0.22)) * (1 - cloud * 0.17)
}
