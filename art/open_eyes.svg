<path class="dark" d="M182 236C192 218 216 222 219 248C204 258 186 252 182 236ZM318 236C308 218 284 222 281 248C296 258 314 252 318 236Z"/>
<circle class="glint" cx="198" cy="234" r="4.5"/>
<circle class="glint" cx="294" cy="234" r="4.5"/>
