P5 40 40 255
>78.9GL^NRO>XNd[V;dTP@H<HEX3RTKaWdEGL]aZKH?>?RX_PfZM`\n[[>aPRJRILPZD_SAIWsi_XaZV;??=2BO^LTMIVTjdY:OSMELSTRO9QG.7JchOMRL?HJPZSVT^@LEU\Mbf`>LILHVUSOG=RRFHMagPFGSJYTYIIQZgCMDQ^OTS[GLGKJIHLUOALUPTOb[LDAFBSKOIL_a`4IDEREKH[BLJHINHKKN>RUV[PSPPIID>TWQQYmcg:OGLcPTGXGcZTDFFKHOJmgUYYl_gSVIMACM\`iNB#1:M\@DG]H\EM@OAB@M@^ZMH?^TN;FFW=@Q^e`FF*99RcC<>VFZALJ[B>HPE`cHC8WV=5NgmG6GLXNA=7FGXdIGRcHX>RUjYTXWCYeLF.E9'2DYeH4>JHQAM?HOK]FRIZ=XEUYoeYQM2MWMD9=B/DGYVS5+;?WKM5;KHdAQNdFfZWHTPVMS6MKC::EL?I<A7YE3CA^N[4,7<[4ME_NmjdNQHHQYBOF>0@LTHMDM>QM=C?bYU2-84T:QHdNmSU<@6H^gM]LD7;MMDLLJEVTGUL^CR?GA8U7QPcI^JVAC2M]lBTAD5=F@538:IHA<;>H1F:NDE`?SRlG]NK985VdwK`EH>BB;11;DEN?44'0#=0IHDN9NN^EhcQ/.3GQpOgLA<<N</';GFKA(+#9AO>=C@[:Y_]F\Z<+70HTnHlTL:;T@A3MVUOI38,?CU?;A5O8NW`IUF?6E<QOjCbQII?bQSDP`XODFH=>;XCLA:P1MWeGQDKTXFMN_7Q?ENH`TUML]RRN]OG@:T=NBAM)?JZK^Y_`YS[[f@SIC\UiVFHDTLV\^ZJE;^GZFIH08HP?NSKKXKSRfAWQL\UgYJ@3B:`][VGLMlW_RLX2ADN>]TLAVX^X\@[eZlRn^WQC><OGOZSOHbORLHO#1>S<WTJCYWVGQ:ZXITFdQMA759DH]l`QAS?DL<H#BPmQiYa`nh[LD@b[@OG]BJLKGE>EUts]BH33FAI$<MeOXZbama``ZGWI9CP[NJ@HBE:=JegZNI8@CLOF@LVCCAM]bWVc_HHNFJQY\`[_HH;:GX[YVZKHLN[@;><.=;;CXWUSQ*/CIXWccZJH64<DINKLShYQN=N;EGN3C0:@XYcVV8@MK_YcZLDE@ADGMSD>ARTQP1S9IDN4H;A8^SXNW556D\WZIBHKG@PCHKAD=JE?E1V<LXhScMVH^GQVg8G5>QTL9K^\NAE2)EAL3C(=LB]>FQcUm]gTSB<PW3=:DSFS<P]Y>.HBGK=RCN'>GCU0LQpby]gMO8DHL%GEL^^aGP]WB,UPU[EXJW/N[\hARLeRfZjZ]DIIQ6IFLcixgjb_SLULONHTKW7UVT\7?B]IV>U@a>E6B-F>=LWpXMESWOL>AJGQKP7MQSg?AA`GKGWKXDPSWANN@P\scNJ\`UL7=DTVSU@JKC_4;0U=OLXKLFOUQ@UgbZ[iX:=RQ@?2ALMRU]D<IA\)72UCOQU\OILUG8RfacUaYTVYV=XEKTPUXgN@QJa5>F_HYehb]XTXI<_sj]I\VZW^fWVOHG=>;R<BHJX5HXpT]WXS__cUK8Nbf_DLP`ckgZ