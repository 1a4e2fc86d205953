<!-- Each of these filters lights a flat shape as if it had been modelled in plasticine. -->
<filter id="slab" x="-10%" y="-10%" width="120%" height="125%" color-interpolation-filters="sRGB">
  <feTurbulence type="fractalNoise" baseFrequency=".016" numOctaves="2" seed="4" result="dents"/>
  <feGaussianBlur in="SourceAlpha" stdDeviation="7" result="dome"/>
  <feComposite in="dents" in2="dome" operator="arithmetic" k2=".42" k3=".66"/>
  <feDiffuseLighting surfaceScale="15" diffuseConstant="1.2">
    <feDistantLight azimuth="235" elevation="56"/>
  </feDiffuseLighting>
  <feGaussianBlur stdDeviation="1.1"/>
  <feComposite in2="SourceGraphic" operator="arithmetic" k1=".72" k3=".3"/>
  <feDropShadow dx="3" dy="4" stdDeviation="3.5" flood-color="#2b1206" flood-opacity=".42"/>
</filter>
<filter id="roll" filterUnits="userSpaceOnUse" x="0" y="0" width="560" height="640" color-interpolation-filters="sRGB">
  <feGaussianBlur in="SourceAlpha" stdDeviation="2.4"/>
  <feDiffuseLighting surfaceScale="4.5" diffuseConstant="1.2">
    <feDistantLight azimuth="235" elevation="56"/>
  </feDiffuseLighting>
  <feComposite in2="SourceGraphic" operator="arithmetic" k1=".7" k3=".33"/>
  <feDropShadow dx="1.5" dy="2" stdDeviation="1.3" flood-color="#1d0b03" flood-opacity=".55"/>
</filter>
<filter id="gouge" filterUnits="userSpaceOnUse" x="0" y="0" width="560" height="640" color-interpolation-filters="sRGB">
  <feGaussianBlur in="SourceAlpha" stdDeviation="4"/>
  <feDiffuseLighting surfaceScale="-8" diffuseConstant="1.2">
    <feDistantLight azimuth="235" elevation="50"/>
  </feDiffuseLighting>
  <feComposite in2="SourceGraphic" operator="arithmetic" k1=".68" k3=".36"/>
  <feDropShadow dx="1.5" dy="2" stdDeviation="1.2" flood-color="#ffe9bd" flood-opacity=".85"/>
</filter>

<radialGradient id="gloss" cx=".35" cy=".3" r=".75">
  <stop offset="0" stop-color="#fff" stop-opacity=".5"/>
  <stop offset=".45" stop-color="#fff" stop-opacity="0"/>
  <stop offset="1" stop-color="#000" stop-opacity=".25"/>
</radialGradient>
<linearGradient id="dent" x2="1" y2="1">
  <stop offset=".1" stop-color="#000" stop-opacity=".1"/>
  <stop offset=".55" stop-color="#000" stop-opacity="0"/>
  <stop offset=".9" stop-color="#fff" stop-opacity=".16"/>
</linearGradient>

<g id="ridges" fill="none" stroke-width="1" stroke-linecap="round">
  <path d="M0 5C-3 1-2-4 1-4C4-3 3 3 1 8M-3 11C-8 2-5-8 1-8C8-7 7 5 3 13"/>
  <path d="M-6 14C-13 2-9-12 1-12C12-11 11 6 6 16" stroke-dasharray="31 3 40"/>
  <path d="M-10 15C-18 1-12-16 1-16C16-15 15 6 10 16" stroke-dasharray="17 3 36 3"/>
  <path d="M-14 13C-22-2-14-20 1-20C19-19 19 4 14 14" stroke-dasharray="42 4 22 3"/>
</g>
<g id="thumb">
  <ellipse cy="-2" rx="19" ry="22" fill="url(#dent)"/>
  <use href="#ridges" x=".8" y=".9" stroke="#fff" opacity=".2"/>
  <use href="#ridges" stroke="#2b1206" opacity=".13"/>
</g>

<g id="bead">
  <path id="lump" d="M0-15C9-16 15-8 15 0C16 9 8 15-1 15C-9 15-15 8-15-1C-15-9-8-15 0-15Z"/>
  <use href="#lump" fill="url(#gloss)"/>
  <use href="#thumb" transform="scale(.58)"/>
</g>
<use id="rim" href="#lump" transform="scale(1.16)" fill="#fffaf0"/>
<g id="plug">
  <path id="bung" d="M-12-18Q0-23 12-18Q15 0 9 19Q0 22-9 19Q-15 0-12-18Z" fill="#e23b2b"/>
  <use href="#bung" fill="url(#gloss)"/>
  <use href="#thumb" transform="scale(.58 .8)"/>
</g>
<g id="vent" fill="#f6e3b4">
  <rect x="-6" y="-24" width="12" height="12" rx="5"/>
  <rect x="-6" y="12" width="12" height="12" rx="5"/>
</g>
<path id="arrow" d="M-4-6L4 0L-4 6" fill="none" stroke="#fff4cf" stroke-width="4.5" stroke-linecap="round" stroke-linejoin="round"/>

<!-- The termites face right, and stand on y = 0. -->
<g id="termite" stroke-linecap="round">
  <path d="M-3-8L-9-4L-12 0M0-8L-1-3L-4 0M2-8L7-4L7 0M11-14Q13-21 18-21M13-13Q18-17 22-15" fill="none" stroke="#4a2410" stroke-width="1.5"/>
  <g stroke="#7a4520" stroke-width=".7">
    <ellipse cx="-10" cy="-10" rx="9" ry="5.5" fill="#fff6df"/>
    <path d="M-14-14.5Q-12-10-14-5.5M-9-15Q-7-10-9-5" fill="none" opacity=".5"/>
    <circle cx="1" cy="-10" r="4" fill="#ffe2a8"/>
    <circle cx="9" cy="-11" r="5.5" fill="#ffb545"/>
  </g>
  <circle cx="11" cy="-12" r="2.3" fill="#fff"/>
  <circle cx="11.7" cy="-12" r="1.2" fill="#221008"/>
</g>
<g id="queen" stroke-linecap="round">
  <path d="M-52-10C-54-24-30-27-8-26C12-27 26-22 26-12C26-2 10 0-12 0C-32 0-50 1-52-10Z" fill="#fff0d6"/>
  <path d="M-38-21Q-34-12-38-3M-24-24Q-20-12-24-2M-10-24Q-6-12-10-2M4-24Q8-12 4-2M16-21Q19-12 16-4" fill="none" stroke="#dba468" stroke-width="3"/>
  <path d="M28-8L26 0M33-8L35 0M44-20Q52-24 55-19" fill="none" stroke="#ffd58f" stroke-width="1.8"/>
  <circle cx="29" cy="-11" r="6" fill="#ffd58f"/>
  <circle cx="40" cy="-14" r="8.5" fill="#ffb545"/>
  <path d="M32-21L30-33L36-28L40-35L43-28L49-32L46-21Z" fill="#ffdf2e"/>
  <circle cx="43" cy="-16" r="3" fill="#fff"/>
  <circle cx="44" cy="-16" r="1.5" fill="#221008"/>
</g>
<g id="mushroom">
  <path d="M-3 1L-2-11H2L3 1Z" fill="#fff6df"/>
  <path d="M-10-9C-9-20 9-20 10-9Q0-6-10-9Z"/>
  <circle cx="-4" cy="-12" r="1.6" fill="#fff"/>
  <circle cx="3" cy="-13.5" r="1.9" fill="#fff"/>
</g>
<path id="grass" d="M0 4Q-2-10-10-17M2 4Q2-14 1-24M4 4Q7-8 14-15" fill="none" stroke="#79a83c" stroke-width="5" stroke-linecap="round"/>

<g id="sun">
  <path d="M0-42V-54M30-30L38-38M42 0H54M30 30L38 38M0 42V54M-30 30L-38 38M-42 0H-54M-30-30L-38-38" stroke="#ffb52e" stroke-width="9" stroke-linecap="round"/>
  <circle r="31" fill="#ffd23e"/>
  <use href="#thumb" transform="rotate(25)"/>
</g>
<path id="moon" d="M12-34C-14-38-34-20-33 2C-32 28-2 42 24 26C-8 24-18-16 12-34Z" fill="#fff3c4"/>
<path id="star" d="M0-9L3-3L9-2L4 3L5 9L0 6L-6 9L-4 3L-9-2L-3-3Z" fill="#ffe98a" stroke="#ffe98a" stroke-width="2" stroke-linejoin="round"/>
<g id="cloud">
  <path d="M-38 14C-56 12-52-10-35-8C-32-28-6-30 0-16C12-28 32-18 29-5C50-8 52 14 34 15Z" fill="#fffaf0"/>
  <use href="#thumb" transform="translate(-12 -3) rotate(70) scale(.75)"/>
</g>

<!-- A crew under a plug, which is added separately. -->
<g id="crew">
  <use href="#termite" transform="translate(-17 23) rotate(-24)"/>
  <use href="#termite" transform="translate(15 25) rotate(-6)"/>
  <path d="M-35-8Q-40-2-36-1Q-32-2-35-8M31-3Q27 3 31 4Q35 3 31-3" fill="#bff0ff"/>
</g>
<!-- These turn about their middles. The second is the right way up once it's turned to face left. -->
<use id="gatherer" href="#termite" y="10"/>
<use id="flipped-gatherer" href="#gatherer" transform="scale(1 -1)"/>
<g id="sleeper">
  <use href="#termite" transform="translate(0 -15) scale(1 -1)"/>
  <path d="M12-26H18L12-19H18M22-39H31L22-29H31" fill="none" stroke="#fff" stroke-width="2.4" stroke-linecap="round" stroke-linejoin="round"/>
</g>
<path id="socket" d="M-12-18Q0-23 12-18Q15 0 9 19Q0 22-9 19Q-15 0-12-18Z" fill="#e23b2b" fill-opacity=".3" stroke="#ff6a57" stroke-width="3.5" stroke-dasharray="5 5.5"/>
<circle id="patch" r="29" fill="#fff"/>
<g id="tag">
  <path d="M-62-25Q10-29 76-24Q82 0 76 24Q10 29-62 25L-86 6Q-89 0-86-6Z" fill="#fff3dc"/>
  <use href="#thumb" transform="translate(54 0) rotate(70)"/>
  <path d="M-73 0Q-88-18-80-62" fill="none" stroke="#a3401b" stroke-width="5" stroke-linecap="round"/>
  <circle cx="-73" r="5" fill="#a3401b"/>
</g>
<path id="heart" d="M0 9C-16-2-9-14 0-6C9-14 16-2 0 9Z" fill="#ff5f8f"/>
<path id="dart" d="M9 0L-7-10Q-3 0-7 10Z"/>
<circle id="hoop" r="24" fill="none" stroke="#ff4fa3" stroke-width="5" stroke-dasharray="4 8.5"/>
