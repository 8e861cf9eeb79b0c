<!-- Nine columns and eight rows, under the face, which is one row down. -->
<path d="M876 420C906 520 902 640 866 710C850 742 826 762 796 768L790 744C812 738 830 724 842 700C872 640 872 560 856 480"/>
<path class="dark" d="M816 748C794 712 740 704 704 738C726 794 794 798 816 748Z"/>
<path d="M280 240C330 110 440 6 580 6C770 6 896 130 896 310C896 420 884 540 830 592H690L630 494C540 506 470 506 400 494L340 560H220Z"/>
<path class="light" d="M400 96C460 44 540 26 610 30C740 40 836 116 862 230C800 130 700 80 590 78C520 76 460 80 400 96Z"/>
<path class="shade" d="M390 440C460 470 550 470 624 440L630 494C540 506 470 506 400 494Z"/>
<path class="far" d="M240 400C180 398 130 420 60 420V486H240Z"/>
<path class="dark" d="M64 419C40 416 16 440 6 488H64Z"/>
<path d="M420 380C420 450 400 500 396 540C392 580 366 594 330 594H158V518L260 506"/>
<path class="dark" d="M162 517C138 514 114 544 104 595H162Z"/>
<path d="M790 270C680 260 606 360 636 450C648 490 684 514 720 524L652 526V594H820C860 590 880 540 886 470"/>
<path class="line" d="M720 524C750 530 776 530 800 524"/>
<path class="dark" d="M660 525C636 522 614 548 604 595H660Z"/>
<path class="fine" d="M560 160Q536 210 540 270M616 166Q586 210 586 266M672 180Q640 210 632 256"/>
