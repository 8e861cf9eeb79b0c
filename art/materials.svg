<defs>
<!-- Uneven edges and grain. It only ever thins the paint. -->
<filter id="watercolor" x="-10%" y="-10%" width="120%" height="120%" color-interpolation-filters="sRGB">
  <feTurbulence type="fractalNoise" baseFrequency="0.03" numOctaves="3" seed="3" result="waver"/>
  <feDisplacementMap in="SourceGraphic" in2="waver" scale="8" xChannelSelector="R" yChannelSelector="G" result="paint"/>
  <feTurbulence type="fractalNoise" baseFrequency="0.009" numOctaves="5" seed="8"/>
  <feColorMatrix values="0 0 0 0 0  0 0 0 0 0  0 0 0 0 0  0.9 0 0 0 0.42"/>
  <feComposite in="paint" operator="in"/>
</filter>
<filter id="bleed" x="-30%" y="-30%" width="160%" height="160%">
  <feGaussianBlur stdDeviation="4"/>
</filter>
<!-- Modeled by hand, and a little rough to the touch. -->
<filter id="clay" x="-5%" y="-5%" width="110%" height="110%" color-interpolation-filters="sRGB">
  <feTurbulence type="fractalNoise" baseFrequency="0.025" numOctaves="2" seed="5" result="waver"/>
  <feDisplacementMap in="SourceGraphic" in2="waver" scale="7" xChannelSelector="R" yChannelSelector="G" result="body"/>
  <feTurbulence type="fractalNoise" baseFrequency="0.014" numOctaves="6" seed="2"/>
  <feColorMatrix values="0 0 0 0 1  0 0 0 0 0.94  0 0 0 0 0.84  0.55 0 0 0 -0.2"/>
  <feComposite in2="body" operator="atop"/>
</filter>
<!-- Turns a drawing into the damp dent that it would leave. -->
<filter id="hollow" x="-5%" y="-5%" width="110%" height="110%" color-interpolation-filters="sRGB">
  <feGaussianBlur in="SourceAlpha" stdDeviation="13"/>
  <feOffset dx="9" dy="13" result="lit"/>
  <feComposite in="SourceGraphic" in2="lit" operator="in" result="floor"/>
  <feFlood flood-color="#8d7760"/>
  <feComposite in="floor" operator="over"/>
  <feComposite in2="SourceAlpha" operator="in"/>
</filter>
<!-- A wash on wet paper, with loose edges. -->
<filter id="wet" x="-10%" y="-20%" width="120%" height="140%" color-interpolation-filters="sRGB">
  <feTurbulence type="fractalNoise" baseFrequency="0.006 0.02" numOctaves="4" seed="11" result="waver"/>
  <feDisplacementMap in="SourceGraphic" in2="waver" scale="46" xChannelSelector="R" yChannelSelector="G" result="paint"/>
  <feTurbulence type="fractalNoise" baseFrequency="0.003 0.014" numOctaves="5" seed="4"/>
  <feColorMatrix values="0 0 0 0 0  0 0 0 0 0  0 0 0 0 0  1.3 0 0 0 0.1"/>
  <feComposite in="paint" operator="in"/>
</filter>
</defs>
<style>
/* A browser prints the page on one sheet, whatever the paper's size. */
@page { margin: 0 }
@media print { svg { width: 100%; height: 100% } }
.far { fill: currentColor }
.horn { fill: #e6d8bd }
.muzzle { fill: #d8b39c }
.dark { fill: #3a2a22 }
.pale { fill: #ecc9b2; stroke: none }
.glint { fill: #fff; stroke: none }
.light { fill: #fff; opacity: 0.13; stroke: none }
.shade { fill: #000; opacity: 0.14; stroke: none }
.line { fill: none }
.fine { fill: none; stroke-width: 3; opacity: 0.5 }
.impression path, .impression circle { fill: #e6dcca; stroke: #cdbea6 }
.impression .line, .impression .fine { fill: none }
.impression .light, .impression .shade, .impression .pale, .impression .glint { display: none }
</style>
