<!-- Ten columns and eight rows, under the face. -->
<path class="far" d="M300 540L312 660L318 760H388L386 680L400 560ZM700 560L718 670L712 760H782L788 690L810 560Z"/>
<path class="dark" d="M316 756H389L396 796H304ZM711 756H783L788 796H702Z"/>
<path d="M866 352C940 372 968 440 966 520H944C942 456 920 404 872 396Z"/>
<path class="dark" d="M955 494C990 520 990 570 958 596C922 570 922 520 955 494Z"/>
<path d="M300 250C340 276 380 300 440 304C520 310 560 326 640 316C720 304 800 296 850 330C900 364 902 450 890 520C884 580 900 620 896 660L888 760H820L818 676C812 636 786 610 764 580C700 600 600 606 520 600C440 596 370 590 310 572C300 620 290 660 290 690L288 760H218L214 680C210 630 206 590 210 550C196 480 198 400 216 320Z"/>
<path class="dark" d="M217 756H289L294 796H205ZM819 756H889L895 796H808Z"/>
<path class="shade" d="M322 520C440 566 620 570 738 520L764 580C700 600 600 606 520 600C440 596 370 590 310 572Z"/>
<path class="light" d="M420 326C520 326 560 346 640 338C720 326 800 316 842 352C760 352 700 386 600 382C520 380 460 356 420 326Z"/>
<path class="line" d="M366 410C368 470 330 510 310 572M756 410C716 470 732 530 764 580"/>
<path class="pale" d="M206 432Q262 470 334 404Q276 500 205 462Z"/>
<path class="fine" d="M500 430Q486 470 498 510M550 436Q536 476 548 516M600 432Q588 472 598 512"/>
