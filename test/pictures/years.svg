<svg xmlns="http://www.w3.org/2000/svg" xmlns:xlink="http://www.w3.org/1999/xlink" width="400" height="476" viewBox="0 0 400 476" font-family="Helvetica, Arial, sans-serif" direction="ltr">
<rect width="400" height="476" fill="#fff"/>
<defs><g id="icon-227801642022544-1" fill-rule="evenodd">
<path d="M0,0 L40,0 L40,40 Z"/>
</g></defs>
<text x="32" y="50" font-size="18" font-weight="bold" fill="#22201d">2015</text>
<use xlink:href="#icon-227801642022544-1" x="95" y="78" fill="#c8452d"/>
<text x="32" y="93" font-size="14" font-weight="normal" fill="#22201d">Leeds</text>
<text x="32" y="110" font-size="12" font-weight="normal" fill="#6b665e">100</text>
<rect x="32" y="132" width="336" height="1" fill="#cfccc5"/>
<use xlink:href="#icon-227801642022544-1" x="32" y="146" fill="#c8452d"/>
<text x="80" y="169" font-size="14" font-weight="normal" fill="#22201d">= 100</text>
<defs><g id="icon-227801642022544-2" fill-rule="evenodd">
<path d="M0,20 L20,0 L40,20 L40,40 L0,40 Z"/>
</g></defs>
<text x="32" y="240" font-size="18" font-weight="bold" fill="#22201d">2025</text>
<use xlink:href="#icon-227801642022544-2" x="95" y="268" fill="#c8452d"/>
<g transform="translate(141 268)">
  <clipPath id="cut-227801642022544-141-268-0"><rect x="0" y="0" width="20" height="40"/></clipPath>
  <use xlink:href="#icon-227801642022544-2" fill="#123"/>
  <use xlink:href="#icon-227801642022544-2" fill="#c8452d" clip-path="url(#cut-227801642022544-141-268-0)"/>
</g>
<g transform="translate(187 268)">
  <clipPath id="cut-227801642022544-187-268"><rect x="0" y="0" width="28.377223" height="40"/></clipPath>
  <use xlink:href="#icon-227801642022544-2" fill="#e3e1dc"/>
  <use xlink:href="#icon-227801642022544-2" fill="#123" clip-path="url(#cut-227801642022544-187-268)"/>
</g>
<text x="32" y="283" font-size="14" font-weight="normal" fill="#22201d">Leeds</text>
<text x="32" y="300" font-size="12" font-weight="normal" fill="#6b665e">275</text>
<text x="95" y="324" font-size="12" font-weight="normal" fill="#6b665e">Social: 150 · Market: 125</text>
<rect x="32" y="342" width="336" height="1" fill="#cfccc5"/>
<use xlink:href="#icon-227801642022544-2" x="32" y="356" fill="#55524d"/>
<text x="80" y="379" font-size="14" font-weight="normal" fill="#22201d">= 100</text>
<g transform="translate(155 356)">
  <clipPath id="cut-227801642022544-155-356"><rect x="0" y="0" width="20" height="40"/></clipPath>
  <use xlink:href="#icon-227801642022544-2" fill="#e3e1dc"/>
  <use xlink:href="#icon-227801642022544-2" fill="#55524d" clip-path="url(#cut-227801642022544-155-356)"/>
</g>
<text x="203" y="379" font-size="14" font-weight="normal" fill="#22201d">= 50</text>
<use xlink:href="#icon-227801642022544-2" x="270" y="356" fill="#c8452d"/>
<text x="318" y="379" font-size="14" font-weight="normal" fill="#22201d">Social</text>
<use xlink:href="#icon-227801642022544-2" x="32" y="404" fill="#123"/>
<text x="80" y="427" font-size="14" font-weight="normal" fill="#22201d">Market</text>
</svg>
