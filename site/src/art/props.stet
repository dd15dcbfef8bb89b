// Small drawings of the things on the table.
import ../rules/dice { Treat }

pub const tooth_outline = "M0-13C6-19 17-17 17-6C17 2 13 4 12 12C11 19 5 19 4 12C3 6-3 6-4 12"
  + "C-5 19-11 19-12 12C-13 4-17 2-17-6C-17-17-6-19 0-13Z"

pub view ToothToken() {
  <svg class="art" viewBox="-20 -20 40 40" aria-hidden="true">
    <path class="enamel" d={tooth_outline}/>
    <path class="line" d="M-6-7v1M6-7v1M-3-1q3 3 6 0"/>
  </svg>
}

pub view TreatPicture(treat: Treat) {
  <svg class="art treat-picture" viewBox="0 0 64 64" aria-hidden="true">
    match treat {
      :wiggle => {
        <path class="enamel" d={tooth_outline} transform="translate(32 33) rotate(12) scale(1.05)"/>
        <path class="line" d="M8 22q-5 10 1 21M56 24q5 11-2 21M24 8q9-3 18 1"/>
      }
      :apple => {
        <path
          fill="#e8483f"
          d="M32 20C44 10 58 20 56 36C54 52 42 62 32 56C22 62 10 52 8 36C6 20 20 10 32 20Z"
        />
        <path fill="#69b34c" d="M33 14C35 5 43 3 50 5C48 13 41 16 33 14Z"/>
        <path class="line" d="M32 22q0-10-5-15"/>
        <path class="line" stroke="#fff" d="M16 34q0-7 6-9"/>
      }
      :toffee => <g transform="rotate(-25 32 32)">
        <path fill="#ffcb47" d="M18 32L3 21q4 11 0 22ZM46 32l15-11q-4 11 0 22Z"/>
        <rect fill="#c07a2c" x="15" y="19" width="34" height="26" rx="9"/>
        <path class="line" stroke="#ffe2a3" d="M28 25l-5 14M40 25l-5 14"/>
      </g>
    }
  </svg>
}
