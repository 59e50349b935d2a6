import ../stage/geometry { mix, ramp }

// Every color on the stage, as it is in the sun and as it is by lamplight under the rice.
pub table Paint  | by_day: u32 | by_lamplight: u32 {
  sky            | 0x3cc8c0    | 0x0a2733
  cloud          | 0x7fe0d4    | 0x0d303d
  mountain       | 0x27ada9    | 0x0e3542
  hill           | 0x169496    | 0x11404c
  sun            | 0xffd84d    | 0xffd84d
  pale_wall      | 0xffa088    | 0x51304a
  wall           | 0xff8570    | 0x452841
  shaded_wall    | 0xec6a5c    | 0x38223a
  doorway        | 0xb8443f    | 0x24182d
  window         | 0x0f6f78    | 0xffc94a
  floor          | 0xffe27f    | 0x5b4148
  tile           | 0xffd868    | 0x523a44
  trim           | 0xffdf70    | 0x7d5a4d
  coral          | 0xe8443c    | 0xf4604f
  dark_coral     | 0xb8322f    | 0xa83a3e
  turquoise      | 0x14b3ab    | 0x25c2b6
  dark_turquoise | 0x0d7f86    | 0x12767f
  yellow         | 0xffd23f    | 0xffd23f
  gold           | 0xf5a31a    | 0xf5ab2a
  dark_gold      | 0xd17d12    | 0xbb7424
  petal          | 0xffb3c7    | 0xffb3c7
  lilac          | 0xbfa2e8    | 0xbfa2e8
  leaf           | 0x9fd468    | 0x9fd468
  cornflower     | 0x74aef0    | 0x74aef0
  radiance       | 0xfff09a    | 0xfff09a
  ink            | 0x10343f    | 0x0a1f29
  rice           | 0xfffdf6    | 0xfffdf6
  shaded_rice    | 0xf4ecda    | 0xf4ecda
  husk           | 0xdfd2b6    | 0xdfd2b6
}

// The paint as CSS writes it. `dusk` runs from 0 in the sun to 1 by lamplight.
pub fn Paint.at(self, dusk: F64) -> Text {
  // Yellow turns muddy on its way to teal, so the windows change over quickly.
  share = if self is :window { ramp(dusk, 0.23, 0.24) } else { dusk }
  channels = [16, 8, 0].map(
    shift => mix(F64((@by_day >> shift) & 255), F64((@by_lamplight >> shift) & 255), share).round()
  )
  "rgb({channels[0]} {channels[1]} {channels[2]})"
}
