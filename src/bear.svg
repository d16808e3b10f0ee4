<g stroke="#33271c" stroke-width="2" stroke-linecap="round" stroke-linejoin="round">
<ellipse cx="74" cy="128" rx="46" ry="48" fill="#a9713f"/>
<ellipse cx="74" cy="136" rx="27" ry="31" fill="#e6c49a" stroke="none"/>
<ellipse cx="38" cy="166" rx="19" ry="14" fill="#a9713f"/>
<ellipse cx="110" cy="166" rx="19" ry="14" fill="#a9713f"/>
<ellipse cx="38" cy="168" rx="9" ry="6" fill="#e6c49a" stroke="none"/>
<ellipse cx="110" cy="168" rx="9" ry="6" fill="#e6c49a" stroke="none"/>
<circle cx="43" cy="25" r="14" fill="#a9713f"/>
<circle cx="105" cy="25" r="14" fill="#a9713f"/>
<circle cx="43" cy="25" r="7" fill="#e6c49a" stroke="none"/>
<circle cx="105" cy="25" r="7" fill="#e6c49a" stroke="none"/>
<ellipse cx="74" cy="55" rx="42" ry="37" fill="#a9713f"/>
<ellipse cx="71" cy="69" rx="19" ry="15" fill="#e6c49a" stroke="none"/>
<ellipse cx="70" cy="62" rx="6" ry="4" fill="#33271c"/>
<path d="M70 66v6m-8 3q8 -5 17 1M48 36l12 -4m22 4l12 1" fill="none"/>
<circle cx="55" cy="47" r="2.6" fill="#33271c"/>
<circle cx="87" cy="47" r="2.6" fill="#33271c"/>
<path d="M33 106q-8 24 14 18q12 -8 20 -26q1 -12 -11 -10q-6 4 -11 14" fill="#a9713f"/>
<path d="M114 106q10 26 -14 34q-14 0 -11 -12q6 -4 11 -12" fill="#a9713f"/>
<g transform="translate(4 8) rotate(15)" stroke-width="1.2">
<ellipse cx="-3" cy="-8" rx="4" ry="6" fill="#e8f3fb"/>
<ellipse cx="3" cy="-8" rx="4" ry="6" fill="#e8f3fb"/>
<ellipse rx="10" ry="6.5" fill="#fbd040"/>
<path d="M-4 -5v10m5 -11v12m5 -7v0" stroke-width="2.2"/>
</g>
<path d="M-10 4q-16 -6 -20 6t10 8t-22 -14" fill="none" stroke-width="1" stroke-dasharray="2 4"/>
</g>
