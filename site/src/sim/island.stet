// The shape of the volcano that the reef grows on. Lengths are in cells.
import shading { exp, sin, smoothstep }
import ../rules/section { Column, Level }

// This goes on past both sides of the section, so that a wide window has something to show there.
pub fn rock_height(x: F32) -> F32 {
  from_summit = ((x + 30) * (x + 30) + 500).sqrt()
  flank = 132 + exp(from_summit / -180) * 260 - from_summit * 0.15
  drop_off = smoothstep(380, 660, from_summit) * 34
  flank - drop_off + sin(x * 0.043 + 1) * 3.2 + sin(x * 0.11) * 1.4 + sin(x * 0.27 + 2) * 0.6
}

pub fn bedrock(x: Column) -> Level { rock_height(F32(x) + 0.5).to_int_clamped(0, section.height) }

expect bedrock(0) > 330 and bedrock(639) < 10
