<!-- The head from the front, in five columns and four rows. -->
<path d="M190 208C152 196 116 212 101 246C120 286 166 288 196 262Z"/>
<path d="M310 208C348 196 384 212 399 246C380 286 334 288 304 262Z"/>
<path class="pale" d="M176 228C154 222 134 230 122 247C136 264 160 264 178 252ZM324 228C346 222 366 230 378 247C364 264 340 264 322 252Z"/>
<path class="horn" d="M250 122C200 104 150 128 112 108C78 90 72 48 98 6C40 22 2 72 9 120C18 180 100 202 200 194H300C400 202 482 180 491 120C498 72 460 22 402 6C428 48 422 90 388 108C350 128 300 104 250 122Z"/>
<path class="fine" d="M172 117Q156 154 170 194M142 117Q122 152 132 192M113 109Q88 142 92 184M92 90Q58 112 50 166M328 117Q344 154 330 194M358 117Q378 152 368 192M387 109Q412 142 408 184M408 90Q442 112 450 166"/>
<path d="M250 116C214 112 198 134 192 160C172 180 162 204 165 236C168 280 192 304 196 344H304C308 304 332 280 335 236C338 204 328 180 308 160C302 134 286 112 250 116Z"/>
<path class="light" d="M250 150C226 160 222 200 230 250L226 320H274L270 250C278 200 274 160 250 150Z"/>
<path class="fine" d="M232 132Q230 152 240 164M252 128Q250 150 254 170M270 132Q274 150 266 162"/>
<path class="muzzle" d="M250 316C210 316 187 330 187 356C187 386 216 398 250 398C284 398 313 386 313 356C313 330 290 316 250 316Z"/>
<path class="dark" d="M210 342C222 336 234 348 232 360C220 364 206 354 210 342ZM290 342C278 336 266 348 268 360C280 364 294 354 290 342Z"/>
<path class="line" d="M222 378Q250 388 278 378"/>
