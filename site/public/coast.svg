<svg xmlns="http://www.w3.org/2000/svg" viewBox="0 -200 1200 900">
<!-- A sketch of Greece, which is not for navigation. x is (longitude - 19) * 79, and y is (41 - latitude) * 100. -->
<g fill="#f6ecd3" stroke="#f6ecd3" stroke-width="1.5" stroke-linejoin="round">
<polygon id="the-mainland" points="32,-200 32,-100 36,-20 26,35 38,58 24,58 36,78 67,96 79,113 78,130 92,137 91,145 100,150 97,159 107,171 116,173 122,185 135,198 137,205 144,194 158,198 168,196 171,213 158,207 141,208 138,218 141,224 149,221 152,233 160,238 160,249 165,247 166,267 179,267 186,258 196,270 207,264 219,267 225,260 235,259 252,266 266,265 270,255 280,271 288,262 300,276 312,279 324,280 334,286 328,294 314,292 304,297 314,303 307,307 295,297 266,284 245,274 227,266 218,271 210,285 198,284 187,278 184,297 167,307 167,316 181,322 182,335 191,336 207,355 213,372 202,385 204,397 213,407 213,419 228,428 235,420 231,400 248,397 248,409 260,419 267,435 265,451 275,461 277,438 283,421 299,420 303,432 314,448 322,449 332,457 319,434 325,422 315,397 307,380 296,359 294,342 302,345 316,353 325,356 322,364 330,371 337,360 350,359 357,355 346,346 348,336 340,345 329,339 326,325 329,318 317,315 317,308 333,303 349,301 359,295 363,305 371,307 378,319 387,322 391,333 398,335 401,324 397,310 395,292 401,281 391,271 371,265 361,251 345,247 340,235 324,236 318,225 299,221 280,214 286,209 300,212 314,201 322,196 313,193 303,180 302,172 311,164 325,169 333,182 329,188 321,187 322,192 333,190 344,182 337,166 322,151 310,140 303,120 293,106 282,95 284,70 286,50 310,36 312,47 302,51 310,63 340,78 345,103 374,108 352,92 346,72 369,78 379,97 392,106 395,88 374,72 386,63 407,72 423,89 424,78 403,59 386,58 383,46 371,30 385,21 403,28 431,4 450,15 482,1 514,12 549,15 559,39 592,40 616,36 573,68 567,96 608,58 648,37 672,2 727,-7 790,0 790,-30 711,-90 711,-200"/>
<polygon id="asia-minor" points="1027,-30 806,-20 798,10 837,28 774,45 794,62 711,62 695,48 687,68 656,54 612,61 585,82 568,101 565,135 559,153 592,147 627,143 604,170 622,192 616,205 637,210 611,228 620,252 644,256 614,263 607,268 602,247 586,232 581,245 591,262 572,272 598,289 613,278 621,297 632,293 653,304 651,326 634,333 648,342 649,365 664,360 669,374 679,376 673,389 656,387 652,403 666,397 691,401 736,395 713,408 713,420 682,420 661,431 686,434 691,425 719,424 709,442 717,442 735,427 733,415 758,420 762,430 778,440 786,425 799,435 792,446 800,448 801,464 818,477 845,487 881,470 902,479 916,413 1027,440 1185,500 1185,0"/>
<polygon id="evia" points="303,217 316,208 328,200 341,197 350,212 363,224 383,233 406,234 412,247 410,261 416,279 428,285 441,284 442,298 434,305 427,299 421,302 412,290 408,278 400,268 398,260 379,261 366,259 365,245 354,239 340,224 328,216 316,213"/>
<polygon id="crete" points="358,570 362,542 371,550 375,531 379,547 397,548 407,540 417,563 450,558 474,558 482,566 510,570 534,566 532,587 557,578 577,570 572,597 521,600 455,608 452,591 425,582 387,577 363,577"/>
<polygon id="corfu" points="51,125 55,120 68,118 75,122 73,127 66,130 67,135 73,138 73,152 79,156 85,155 88,164 79,160 69,155 66,145 58,137 53,132"/>
<polygon id="paxos" points="88,176 93,178 96,183 91,182"/>
<polygon id="lefkada" points="134,215 137,222 136,237 130,242 126,237 122,244 122,231 127,221"/>
<polygon id="ithaca" points="130,250 134,255 134,261 139,263 137,270 132,264 128,254"/>
<polygon id="kefalonia" points="122,252 127,259 128,273 133,272 137,281 144,289 140,294 129,289 120,290 115,276 114,285 106,282 110,270 112,264 117,269 122,265"/>
<polygon id="zakynthos" points="134,306 139,315 149,319 151,324 158,330 149,327 145,336 135,327 128,315"/>
<polygon id="kythira" points="311,462 318,471 324,477 319,487 310,483 308,469"/>
<polygon id="salamis" points="350,302 358,300 360,306 353,313 348,310 354,305"/>
<polygon id="aegina" points="349,323 360,323 359,329 355,333 351,328"/>
<polygon id="hydra" points="345,370 352,365 362,364 356,369"/>
<polygon id="spetses" points="323,372 329,373 329,376 325,376"/>
<polygon id="skiathos" points="347,185 352,179 357,182 353,187"/>
<polygon id="skopelos" points="363,180 371,185 378,187 374,193 367,191"/>
<polygon id="alonissos" points="382,186 386,178 392,172 393,177 386,187"/>
<polygon id="kyra-panagia" points="398,167 402,164 403,169 400,171"/>
<polygon id="skyros" points="432,202 440,206 441,214 449,221 439,223 438,215 431,212"/>
<polygon id="limnos" points="477,101 492,99 498,105 509,97 502,111 502,122 493,110 490,120 478,115"/>
<polygon id="imbros" points="526,87 536,79 549,76 553,87 537,91"/>
<polygon id="agios-efstratios" points="472,145 478,145 474,154 472,151"/>
<polygon id="lesbos" points="540,180 547,171 565,168 568,162 581,162 586,168 584,175 595,184 601,198 592,203 581,203 565,198 561,192 576,183 569,179 558,191 546,186"/>
<polygon id="chios" points="540,243 553,240 566,246 564,260 566,270 558,277 554,285 543,275 552,265 547,254"/>
<polygon id="psara" points="516,240 522,240 522,246 517,246"/>
<polygon id="andros" points="450,305 457,300 463,309 471,310 470,317 474,324 470,332 462,322 453,313"/>
<polygon id="tinos" points="472,333 481,335 492,338 494,344 488,348 479,340"/>
<polygon id="mykonos" points="498,350 503,352 507,351 510,355 504,359 498,359 500,354"/>
<polygon id="syros" points="466,348 470,353 472,361 465,364 464,359 465,355"/>
<polygon id="kea" points="419,333 427,332 426,340 418,348 416,341"/>
<polygon id="kythnos" points="428,352 433,360 430,365 424,370 426,362 424,357"/>
<polygon id="serifos" points="429,381 436,379 438,388 428,388"/>
<polygon id="sifnos" points="446,396 453,401 456,405 450,410 447,404"/>
<polygon id="milos" points="421,425 426,429 431,431 427,423 433,425 438,423 438,433 428,434 420,435"/>
<polygon id="kimolos" points="437,418 441,415 442,420 438,423"/>
<polygon id="paros" points="485,390 491,386 497,385 496,396 490,403 483,400"/>
<polygon id="antiparos" points="480,395 481,406 475,402"/>
<polygon id="naxos" points="503,389 510,384 517,379 521,388 520,400 510,409 505,402 501,393"/>
<polygon id="amorgos" points="532,421 541,416 550,410 553,406 560,410 551,414 542,421 536,424"/>
<polygon id="iraklia" points="506,417 511,413 512,418"/>
<polygon id="ios" points="495,424 498,421 506,428 504,436 496,430"/>
<polygon id="sikinos" points="479,435 484,429 489,430 483,436"/>
<polygon id="folegandros" points="461,434 468,436 472,440 466,440"/>
<polygon id="santorini" points="502,453 508,453 513,460 511,467 502,465 508,462 507,456"/>
<polygon id="anafi" points="531,462 536,461 540,466 532,466"/>
<polygon id="astypalea" points="574,441 581,442 584,436 590,442 582,444 580,450 575,447"/>
<polygon id="ikaria" points="551,347 558,337 569,336 581,331 577,340 562,346"/>
<polygon id="samos" points="598,327 608,320 619,319 629,323 637,322 636,329 626,331 619,337 611,329 600,332"/>
<polygon id="patmos" points="595,364 601,363 597,368 599,373 595,371"/>
<polygon id="leros" points="614,381 620,381 623,390 618,389"/>
<polygon id="kalymnos" points="623,392 630,396 636,404 626,408 628,399"/>
<polygon id="kos" points="626,424 636,415 645,411 654,409 660,414 644,422 631,425 629,433"/>
<polygon id="nisyros" points="642,439 648,438 648,444 643,444"/>
<polygon id="tilos" points="655,454 661,453 666,461 660,459"/>
<polygon id="symi" points="694,440 699,435 702,443 698,447"/>
<polygon id="rhodes" points="729,453 730,462 724,476 718,484 719,494 709,496 701,507 692,512 688,504 691,492 686,484 697,473 705,466 719,459"/>
<polygon id="karpathos" points="649,517 649,528 645,540 651,552 642,560 637,541 644,528"/>
</g>
</svg>
