<!-- Ten columns and seven rows, under the face, which lies on its side with its muzzle at the flank. -->
<path d="M226 400C220 186 390 12 592 12C800 12 976 176 976 368C976 500 900 630 770 644L640 636L604 592C540 602 460 600 400 590L330 640L230 580Z"/>
<path class="light" d="M336 170C404 80 496 38 594 38C752 38 894 144 938 282C876 170 748 96 598 96C496 96 414 120 336 170Z"/>
<path class="shade" d="M340 440C350 320 436 238 548 246C476 272 430 340 432 420C432 460 420 490 390 520Z"/>
<path class="line" d="M350 388C370 300 446 240 548 246"/>
<path class="fine" d="M590 126Q606 168 598 214M660 134Q662 180 644 222M726 156Q716 200 688 234"/>
<path d="M876 304C802 240 670 266 654 380C646 444 694 498 770 524L696 534V602H790C858 598 916 544 930 464"/>
<path class="line" d="M770 524C794 530 818 528 840 520"/>
<path class="dark" d="M702 533C676 530 654 556 644 603H702Z"/>
<path class="far" d="M330 480C270 490 206 510 200 552C198 580 220 600 250 604L380 560Z"/>
<path d="M440 506C370 504 270 538 226 580C200 606 212 640 244 660C270 676 300 688 332 694L344 636L306 622C350 614 400 600 444 572"/>
<path class="line" d="M306 622Q286 618 268 608"/>
<path class="dark" d="M341 634C366 636 386 660 392 696L328 694Z"/>
<path d="M974 336C994 540 896 694 730 694C650 694 606 640 566 570L592 554C630 618 664 660 730 660C860 660 946 550 944 404"/>
<path class="dark" d="M598 578C608 516 546 460 462 470C466 546 544 604 598 578Z"/>
