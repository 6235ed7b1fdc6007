<svg xmlns="http://www.w3.org/2000/svg" xmlns:xlink="http://www.w3.org/1999/xlink" width="400" height="402" viewBox="0 0 400 402" font-family="Helvetica, Arial, sans-serif" direction="ltr">
<rect width="400" height="402" fill="#fff"/>
<text x="32" y="58" font-size="28" font-weight="bold" fill="#22201d">Wine &amp; water</text>
<defs><g id="icon-270137821008088-1" fill-rule="evenodd">
<path d="M0,0 L40,0 L40,40 L0,40 Z M10,20 L30,20 L30,40 L10,40 Z"/>
</g></defs>
<text x="32" y="120" font-size="18" font-weight="bold" fill="#22201d">Jura</text>
<use xlink:href="#icon-270137821008088-1" x="91" y="148" fill="#c8452d"/>
<use xlink:href="#icon-270137821008088-1" x="137" y="148" fill="#c8452d"/>
<use xlink:href="#icon-270137821008088-1" x="183" y="148" fill="#c8452d"/>
<use xlink:href="#icon-270137821008088-1" x="229" y="148" fill="#c8452d"/>
<g transform="translate(275 148)">
  <clipPath id="cut-270137821008088-275-148"><rect x="0" y="15" width="40" height="25"/></clipPath>
  <use xlink:href="#icon-270137821008088-1" fill="#e3e1dc"/>
  <use xlink:href="#icon-270137821008088-1" fill="#c8452d" clip-path="url(#cut-270137821008088-275-148)"/>
</g>
<text x="32" y="163" font-size="14" font-weight="normal" fill="#22201d">Red</text>
<text x="32" y="180" font-size="12" font-weight="normal" fill="#6b665e">2.25</text>
<text x="32" y="225" font-size="14" font-weight="normal" fill="#22201d">White</text>
<text x="32" y="242" font-size="12" font-weight="normal" fill="#6b665e">0</text>
<rect x="32" y="264" width="336" height="1" fill="#cfccc5"/>
<use xlink:href="#icon-270137821008088-1" x="32" y="278" fill="#c8452d"/>
<text x="80" y="301" font-size="14" font-weight="normal" fill="#22201d">= 0.5 litres</text>
<g transform="translate(188 278)">
  <clipPath id="cut-270137821008088-188-278"><rect x="0" y="15" width="40" height="25"/></clipPath>
  <use xlink:href="#icon-270137821008088-1" fill="#e3e1dc"/>
  <use xlink:href="#icon-270137821008088-1" fill="#c8452d" clip-path="url(#cut-270137821008088-188-278)"/>
</g>
<text x="236" y="301" font-size="14" font-weight="normal" fill="#22201d">= 0.25 litres</text>
<text x="32" y="366" font-size="12" font-weight="normal" fill="#6b665e">In litres</text>
</svg>
