// A sibling's face, which shows how loose and how sore their tooth is.
import ../coach/rivals { Rival }
import ../rules/side { Side }
import ../rules/tooth { Tooth, goal, ouch_level }

pub type Hair = curls | spikes | pigtails | parting | fringe

pub fn hair_of(side: Side, rival: Rival?) -> Hair {
  if side == :left { return :curls }
  match rival {
    some(:pip) => :spikes
    some(:mabel) => :pigtails
    some(:otto) => :parting
    none => :fringe
  }
}

pub table Mood | brows: Str {
  keen         | "M70 84q14-10 28-3M142 81q14-7 28 3"
  sly          | "M70 80l28 9M142 82q14-14 28-4"
  worried      | "M70 88q16-2 27-11M143 77q11 9 27 11"
  hurting      | "M70 90q16-1 27-10M143 80q11 9 27 10"
  proud        | "M70 82q14-12 28-4M142 78q14-8 28 4"
}

const mouth = "M58 140Q120 128 182 140C184 186 152 206 120 206C88 206 56 186 58 140Z"

pub view Face(tooth: Tooth, hair: Hair, mood: Mood = :keen) {
  live looseness = F64(tooth.looseness) / F64(goal)
  live soreness = F64(tooth.soreness) / F64(ouch_level)

  <svg class="art face {mood.name} {hair.name}" viewBox="0 0 240 250" aria-hidden="true">
    <path class="shirt" d="M36 254C38 222 70 208 120 208S202 222 204 254Z"/>
    <g class="head">
      <HairBehind hair={hair}/>
      <circle class="skin" cx="32" cy="124" r="15"/>
      <circle class="skin" cx="208" cy="124" r="15"/>
      <path
        class="skin"
        d="M120 30C176 30 206 70 206 128C206 188 170 222 120 222S34 188 34 128C34 70 64 30 120 30Z"
      />
      for x in [59, 181] {
        <circle
          class="cheek"
          cx={x}
          cy="130"
          r={12.0 + 10.0 * @soreness}
          opacity={0.2 + 0.65 * @soreness}
        />
      }
      <HairInFront hair={hair}/>
      <Eyes mood={mood}/>
      <path class="line" d="M113 121q7 7 14 0"/>
      <Mouth looseness={@looseness} is_out={tooth.is_out()}/>
      if tooth.needs_ice() { <IcePack/> }
    </g>
  </svg>
}

view Eyes(mood: Mood) {
  <path class="line" d={mood.brows}/>
  match mood {
    :hurting => <path class="line" d="M76 97l19 8-19 8M164 97l-19 8 19 8"/>
    :proud => <path class="line" d="M74 108q12-16 24 0M142 108q12-16 24 0"/>
    :keen | :sly | :worried => for x in [86, 154] {
      <ellipse class="enamel" cx={x} cy="104" rx="12" ry="13"/>
      <circle class="pupil" cx={x} cy="105" r="6"/>
    }
  }
}

view Mouth(looseness: F64, is_out: Bool) {
  <path class="mouth" d={mouth}/>
  <path class="tongue" d="M84 196C94 180 146 180 156 196Q120 215 84 196Z"/>
  for (x, width, height) in [(72, 20, 22), (92, 27, 33), (148, 20, 22)] key x {
    <rect class="enamel steady" x={x} y="140" width={width} height={height} rx="6"/>
  }
  <g class="wobbly" class.out={is_out} style.--looseness={looseness}>
    <rect class="enamel" x="120" y="138" width="27" height="35" rx="7"/>
    <path class="glint" d="M140 155v9"/>
  </g>
  <path class="gum" d="M58 140Q120 128 182 140L181 150Q120 140 59 150Z"/>
  <path class="line" d={mouth}/>
}

view IcePack() {
  <g class="ice-pack">
    <path class="ice" d="M205 146l14-20 14 14-19 14Z"/>
    <ellipse class="ice" cx="192" cy="170" rx="31" ry="27" transform="rotate(-40 192 170)"/>
    <path class="frost" d="M192 157v26M181 163l22 14M181 177l22-14"/>
  </g>
}

view HairBehind(hair: Hair) {
  if hair == :curls {
    for (x, y) in [(36, 88), (48, 54), (80, 32), (120, 27), (160, 32), (192, 54), (204, 88)] key x {
      <circle class="hair" cx={x} cy={y} r="24"/>
    }
  } else if hair == :pigtails {
    for (x, band) in [(30, 50), (210, 190)] key x {
      <circle class="hair" cx={x} cy="44" r="26"/>
      <circle class="shirt" cx={band} cy="58" r="13"/>
    }
  }
}

table hairline(hair: Hair) -> Str {
  :curls    => "M36 98C36 50 74 26 120 26S204 50 204 98q-22 0-20-26q-22 4-28-16q-20 16-36 0q-16 16-36 0q-6 20-28 16q2 26-20 26Z"
  :spikes   => "M35 106L26 62l20 2 2-32 24 10 12-30 22 18 20-24 16 24 28-14 2 26 26-4-4 28 20 2-9 38Q194 62 160 58l-14 8-12-10-16 10-14-10-14 8-10-6Q46 64 35 106Z"
  :pigtails => "M34 116C28 56 70 24 120 24S212 56 206 116C194 70 146 76 120 46C94 76 46 70 34 116Z"
  :parting  => "M34 112C22 56 56 20 116 20C178 14 218 54 206 112C196 90 186 74 168 54C136 74 90 66 64 62C48 74 42 92 34 112Z"
  :fringe   => "M33 118C22 52 66 20 120 20S218 52 207 118L190 68L152 66l-6-14-6 13L50 68Z"
}

view HairInFront(hair: Hair) {
  <path class="hair" d={hairline(hair)}/>

  // Whoever has the neat parting wears glasses too.
  if hair == :parting {
    <path class="glasses" d="M66 104a20 19 0 1 0 0-.1M134 104a20 19 0 1 0 0-.1"/>
    <path class="line" d="M106 102q14-7 28 0M66 102l-29-4M174 102l29-4"/>
  }
}
