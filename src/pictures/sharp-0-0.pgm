P5 40 40 255
@ILGWNOJFXNQST^Y]SW^]b_`_e`_b`SJS[gfUTcmBCPAH:LEMSWV[RZQSHHV[ehi[XVifeX\ijbRCDQZZSP8A<H;OZfW_V]VLA8WaeWTLPRe]\IWViUPA>LLXMODCCFJW^\QSKOPLOGZ[ZPLCIFaMXNgWW:>:DIESV[YWQCIQ^RPG>9CHUXd]I?<ALEVBUPgPL2:;KPHGQ^jgXGKIPDK?14ENUWd[DHIQFBOLTWgUD/8E^WLWbXW[TJIHI<AC6=DRMGMF97?LIDLPUSWVRC<AX`Se^RJZVWNHD;9@ARPXPKICDFGKACFIFGQ[YOGRbmXZ_SKQS[WURGHLWUQS_^THJOH=35>>KIOT]]UQU[MLTWRON^YODIOMZURDT`fWW]YF==DDJLSTXW[YMNAPXYXIFVWOAJRMMCKFT`icSUM@47DTWWUMPEQH;<7`XXSNLXSG6IVL==GHFQUVNMNLOMVc`dbYL8F>78?ga]XVSTJC:HUTHONPFUY`USU[WOJU`oeOB7LFEAIJVZ_UQRVQIJUZQSGB4>HOSJPTbXRL\mdYLQZWKHF:TV`HBEUVRHDIMRIBCESMUELCSLE8Pk_TKchl\XJBMHO?8=T\[FB<DBD=F@NEM;3(>KSGPaacYh`cWQCJJ9A=<?EPOFC=JGNETHIBHFFCJKF>FPORTf[^[RNUC7ENJ@BHKBILQHKCIGCGHRSSVUURKAFVbcPTLULTH?ORKCEAFHPLLIKGDH@PHY`fbYPG@?L[^^S\NVR`LQNPB=I?F<H@CHSNFRTbNTWYYSQLJSbi]VVbRQK\TXGE==@;DGL@ENOFGQV[KMNWWZUTPeon\V]bVLTDHPEJIH>6<DMEGGMHVY`XLKMTTWVRP[\c]ddeTELHL?ACLE;<IVK@FRPOV^YTKQJPITSJFQO\WkeaPCHIG3;8IDG>FC?2=ELW\e_WIDCH=?CA?EBSUnjcXD>MH<LCWHVM]KF6JKRS[XYLG58:2:GRJNN``bd]kP?CPHYK]GNJ[NI?QKJ>JL[MO;AA>BK]PHJbdTRN_RLKOI^^cNOP]QST^VSFIHSHN@?@DOFK@EUknVWNWOSUNLOUOOPUUFLUcc_VJHLHQID=IUII@LUb[IOMOHU[VRJNCPW[R<S_d^\fZRKHKHG?JSOHDUenaKQRUDD`__ONHZX\VRX[df`_PLFGLNS>JOYLNXcdPBES[F>[hXPEDSOUV\b[UUGPIUPJIQ[SUSTIY^haOIGUQJAWb[VTPaRSP\\YOO@CJSJ?AOQLQUVG[U]OOQMQMHCUnhbXGYPRKMUOG@6DUbXNDTRRPT[O]Xd\[^WQADHUpefYMRQUSPORUUICOUOLK^_YOJLGTWedlqbO7@HFb_dLDJRONBKNeaNEOXUOTU[RJELT\_ca\_]P:7A7PU\PPPUSP@DTriS@EDFBQV\^QRF\Z[PPOQNLAB@<FX\SJOQJ;14LcUA7==>BJNOQGQKXVPODE8AENHEWVeebKJHL>0-BPH;036FPSXQYPdPTONSKSNHRP\ZgWZZTFEEM@76DLG>72=O[UVOTNXHAMVjY\UNZR`]c\^_QUMOPKGONNKNMCOajbZTT\f_UZbnihh\_V^^