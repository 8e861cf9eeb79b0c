<defs>
<!-- Uneven edges and grain. It only ever thins the paint. -->
<filter id="watercolor" x="-10%" y="-10%" width="120%" height="120%" color-interpolation-filters="sRGB">
  <feTurbulence type="fractalNoise" baseFrequency="0.03" numOctaves="3" seed="3" result="waver"/>
  <feDisplacementMap in="SourceGraphic" in2="waver" scale="8" xChannelSelector="R" yChannelSelector="G" result="paint"/>
  <feTurbulence type="fractalNoise" baseFrequency="0.009" numOctaves="5" seed="8"/>
  <feColorMatrix values="0 0 0 0 0  0 0 0 0 0  0 0 0 0 0  0.9 0 0 0 0.42"/>
  <feComposite in="paint" operator="in"/>
</filter>
<filter id="bleed" x="-30%" y="-30%" width="160%" height="160%">
  <feGaussianBlur stdDeviation="4"/>
</filter>
</defs>
