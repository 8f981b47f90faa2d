P5 40 40 255
ME=>KVAE8XP<C(FM^7GIa[UAOPbLo^IMQK?;8DFU_NJMa`D15X_HP8X]_7LS^XULVQaHfXWPY[[GLM_^_VNHWNC5@VfN]9JEK5LPXSKI?FO7VIDKLYXRKNRWkYXMNWPJFOf^e,CK`MW]O\`d_YZ<JEJZbrfgV\TUbOH4?MU[X[aTd*::SCTVIW_]`VY=PHFYR`YeVRAJXMF8@MQVQKN5R'ECXAKCAUe\cWfCTOF]N^IRRRICSILHKOQTNIJ7Q1MK_P^QOTbT]ScDXCFSP\LP[aXKJMFE7ABUAA>-N9LOcOQMTVR@KWeANE<QN\LPPXXWQL=80A?R6HG?J=KWYObWJEG@N^eCK@ALGQQ``ea`WR?>3I2T?bQJRDQTUBOEFIG@IXgIWKGF;U\g^cklk\F;9A3NCZJBC.AGM6F<4?Q?DDX<OL=D5MR\]`e^\]G7/.7HF^UOR=AJIADE9AHCNJZ7RQ>5.DJHNRa]]YIB165I4BLR\HGMTLVB?FZKXNU>]NNH;>BKNM[MJGKL:;,=,8QYpWVQWXg_VP\OSTS;MAILFDBSWO^GUF?MDL.D+5;HoWVIaaqROP`PH<I=ULT[MB@YdMUBYSJLFX:W9=19dF@6PS~l`\\H<GM=QMYbOC?KQFRQNTE<0PFW<9.)R<90FRlaUYYF8>E4NWVdBA<MSQZVLXJ<2KPP@C9$J/<+<:WZ[TI1+CL5OYVX=HEUIHV]NL>01>FB<CK;S7:8BHXRM>I/>;R=PYGI4DHTRW[XTKJ9;;FE=GWIbFJBIG^\YKO9:IPHZYGFAIFHSYQWS?>=@CHJ5DFLdGCHXSgXYP`MHKIG_X<@DL98M[NKRIDIFGGVFB;:_V_W_L[PQTXMCYRKYZ@LOVLJPPFDZICVSRBW@>5-YNiR\GSDA@IFLP]Lf]EKL[WTZFIHODKRIC/J6;:0TC^LI4SD9(7.KGZ8OS7@>V[SVRXXTMCKJQ<Q9NJD^G[LQ;N@C*D3K:TBbB32Dijcb]^iTOILKD>V?NSQ`ANOV@I>J8K9QEQGVR-37Z\[WempX?;BAA<YSSKG_UX_\KSLQKU6IIWG`W?D;PRYY]\SR@DA;7;TFIE8M@OI>3QVNG?8DJM+N_SL@DDETQPGSLQA5B?VHSC1DAM:@?lmcLMCJXX:VY\XXJ?BOQK@NPWTEL>O<OC+/#.#90Y\VI?CN`WBUXW`cYVQ^OLKYW__RJ9F4DF-C#;(H6\SWSPRfflK]SOghgXQYXTQV@IOHG:E58?%A%D4O*A579@M`ZW?QQOhdcRSIFGMcMDC<M?T523#A3P@R6L8:BRa[QM:YPERIWCGCLWSaF=?I]_gQJK.M8OJZEYKLERUUKGBc_GNLeU[OVOUVA44>VWO=.7%C&648,>?QOVC:/;(SO<BAXDIHRUNX>2<Rhk^R;I6S+93@3QLRALEPBM2VRL`ThWOOCQI[7+:FXghVH?1L>:191PKKFWSYGN;Z^P_GWGEOLgKK30:IO`^WGJ6JBDBHE_XM:LSd^V=gmVT>WQNIHXPRADDPWe]SIHATSZZYKj^eW[RY[R?bm[H=\WSOVXVVWPQFKWP?7BBVJSUZCcPaSYK[f_<TX;,-LGNT`UT