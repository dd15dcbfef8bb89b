// The coach, who is the Tooth Fairy in a tracksuit, with a cap and a whistle.
import ./props { tooth_outline }

pub view Fairy() {
  <svg class="art fairy" viewBox="0 0 120 120" aria-hidden="true">
    <path
      class="wings"
      d="M60 92C34 40-6 58 6 82Q11 91 24 93C4 112 40 122 60 92C80 122 116 112 96 93Q109 91 114 82C126 58 86 40 60 92Z"
    />
    <path fill="#8a63d8" d="M33 118C33 92 43 80 60 80S87 92 87 118Z"/>
    <path class="line" stroke="#fff" d="M50 86l10 17 10-17"/>
    <path fill="#ffcb47" d="M58 101h16v6h-9a7 7 0 1 1-7-6Z"/>
    <path fill="#f59ac0" d="M30 40C16 60 22 80 38 78H82C98 80 104 60 90 40Z"/>
    <circle fill="#c98d63" cx="60" cy="54" r="28"/>
    <path fill="#8a63d8" d="M30 42C28 16 44 6 60 6S92 16 90 42Z"/>
    <path fill="#ffcb47" d="M24 45Q60 22 96 45Q60 39 24 45Z"/>
    <path class="enamel" stroke="none" d={tooth_outline} transform="translate(60 20) scale(.45)"/>
    <circle class="pupil" cx="49" cy="56" r="3.5"/>
    <path class="line" d="M66 57q5-5 10 0M51 67q9 9 18 0"/>
  </svg>
}
