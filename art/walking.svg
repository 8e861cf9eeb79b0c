<!-- Eleven columns and seven rows, with its own head in profile. -->
<path class="far" d="M396 460L416 590L420 664H488L488 590L500 470ZM796 470L818 580L812 664H880L886 600L920 470Z"/>
<path class="dark" d="M419 660H489L495 697H408ZM811 660H881L886 697H802Z"/>
<path d="M966 252C1040 272 1068 340 1066 420H1044C1042 356 1020 304 972 296Z"/>
<path class="dark" d="M1055 394C1090 420 1090 470 1058 496C1022 470 1022 420 1055 394Z"/>
<path d="M190 214C260 204 320 216 380 206C440 196 480 204 540 214C620 228 680 222 760 212C840 202 910 200 950 230C1000 264 1002 350 990 420C984 480 1000 520 996 570L990 664H922L918 586C912 546 886 520 864 486C800 504 700 508 620 502C540 498 470 494 410 480C400 530 388 570 384 600L380 664H312L312 590C312 540 306 490 306 440C290 404 240 400 190 384Z"/>
<path class="dark" d="M311 660H381L386 697H301ZM921 660H991L996 697H910Z"/>
<path class="shade" d="M422 424C540 468 720 472 838 424L864 486C800 504 700 508 620 502C540 498 470 494 410 480Z"/>
<path class="light" d="M400 226C500 216 580 254 700 242C800 228 890 216 940 252C860 252 800 286 700 284C580 282 480 256 400 226Z"/>
<path class="line" d="M466 310C468 370 430 414 410 480M856 310C816 370 832 436 864 486"/>
<path class="pale" d="M270 402Q322 372 334 318Q350 380 292 420Z"/>
<path class="fine" d="M600 330Q586 370 598 410M650 336Q636 376 648 416M700 332Q688 372 698 412"/>
<path class="horn" d="M112 244C104 170 140 124 190 96C226 74 240 44 232 6C286 50 270 120 190 230Z"/>
<path d="M126 214C100 240 88 284 62 330C44 362 16 392 8 426L110 490C140 470 170 468 196 430C236 396 262 340 250 280C240 220 180 196 126 214Z"/>
<path class="muzzle" d="M24 392C0 420 -2 466 28 486C56 502 98 498 118 484C118 436 76 394 24 392Z"/>
<path class="dark" d="M28 426C42 418 56 430 52 446C38 450 24 440 28 426Z"/>
<path class="line" d="M42 478Q74 482 96 464"/>
<path class="light" d="M124 250C104 290 80 340 50 384L74 392C104 350 124 300 124 250Z"/>
<path class="dark" d="M126 322C134 298 160 296 170 314C162 334 140 336 126 322Z"/>
<circle class="glint" cx="145" cy="312" r="4.5"/>
<path d="M208 262C240 232 296 236 326 266C298 306 240 312 210 292Z"/>
<path class="pale" d="M230 270C252 254 282 256 302 268C282 286 252 290 230 282Z"/>
<path class="horn" d="M134 250C134 180 172 124 226 76C280 28 356 22 394 90C350 68 306 80 280 116C252 156 226 196 212 254C188 270 154 268 134 250Z"/>
<path class="fine" d="M138 216Q172 236 220 224M150 180Q184 202 234 192M170 144Q204 168 251 160M198 106Q228 132 272 128M238 66Q262 94 298 97"/>
