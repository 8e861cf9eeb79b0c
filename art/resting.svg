<!-- Ten columns and seven rows, under the face. -->
<path d="M300 250C340 276 380 300 440 304C520 308 560 300 640 306C760 314 860 380 888 490C904 560 890 640 850 690H690L660 592C560 604 480 604 360 590L330 690H220C194 580 196 420 216 320Z"/>
<path class="shade" d="M390 540C460 568 560 568 630 540L660 592C560 604 480 604 360 590Z"/>
<path class="light" d="M420 326C520 326 560 322 640 328C710 334 770 360 812 400C740 376 680 380 600 378C520 376 460 356 420 326Z"/>
<path class="pale" d="M204 432Q262 470 334 404Q276 500 202 462Z"/>
<path class="far" d="M250 520C200 506 140 500 116 530C96 560 110 596 150 604L260 620Z"/>
<path d="M376 440C400 500 380 560 300 606L350 622V694H160C110 694 96 640 130 610C170 574 220 550 246 510"/>
<path class="line" d="M300 606C260 622 220 630 186 634"/>
<path class="dark" d="M342 621C366 618 388 648 396 695H342Z"/>
<path d="M780 440C690 430 630 500 652 570C662 600 690 616 720 624L652 626V694H840C880 690 896 650 892 600"/>
<path class="line" d="M720 624C750 630 780 630 806 624"/>
<path class="dark" d="M660 625C636 622 614 648 604 695H660Z"/>
<path d="M880 470C950 490 990 550 972 630L950 624C962 566 936 524 890 510"/>
<path class="dark" d="M966 604C992 646 966 696 906 694C908 650 930 614 966 604Z"/>
<path class="fine" d="M480 430Q466 470 478 510M530 436Q516 476 528 516M580 432Q568 472 578 512"/>
