P5 40 40 255
\TXGE==@;DGL@ENOFGQV[KMNWWZUTPeon\V]bVLTDHPEJIH>6<DMEGGMHVY`XLKMTTWVRP[\c]ddeTELHL?ACLE;<IVK@FRPOV^YTKQJPITSJFQO\WkeaPCHIG3;8IDG>FC?2=ELW\e_WIDCH=?CA?EBSUnjcXD>MH<LCWHVM]KF6JKRS[XYLG58:2:GRJNN``bd]kP?CPHYK]GNJ[NI?QKJ>JL[MO;AA>BK]PHJbdTRN_RLKOI^^cNOP]QST^VSFIHSHN@?@DOFK@EUknVWNWOSUNLOUOOPUUFLUcc_VJHLHQID=IUII@LUb[IOMOHU[VRJNCPW[R<S_d^\fZRKHKHG?JSOHDUenaKQRUDD`__ONHZX\VRX[df`_PLFGLNS>JOYLNXcdPBES[F>[hXPEDSOUV\b[UUGPIUPJIQ[SUSTIY^haOIGUQJAWb[VTPaRSP\\YOO@CJSJ?AOQLQUVG[U]OOQMQMHCUnhbXGYPRKMUOG@6DUbXNDTRRPT[O]Xd\[^WQADHUpefYMRQUSPORUUICOUOLK^_YOJLGTWedlqbO7@HFb_dLDJRONBKNeaNEOXUOTU[RJELT\_ca\_]P:7A7PU\PPPUSP@DTriS@EDFBQV\^QRF\Z[PPOQNLAB@<FX\SJOQJ;14LcUA7==>BJNOQGQKXVPODE8AENHEWVeebKJHL>0-BPH;036FPSXQYPdPTONSKSNHRP\ZgWZZTFEEM@76DLG>72=O[UVOTNXHAMVjY\UNZR`]c\^_QUMOPKGONNKNMCOajbZTT\f_UZbnihh\_V^^`YQQP\MMRV\ac[\W^IRVg^SVUYORRWciolp_SRW^YTPRQ^UURNa_[ELISDNSjhUVTXHJ\[\WdjhXGNSbfZLHT^]X[Ug`dQK8F>ECZZMRZQ=;UUTM[dgR@EMZWNFMWdkfdU`bXOD=@5;5KTQSSVMRYRBFMb_WDADONH<IT\WW`\]e_XE=H;@8COMVMXX_RGDMY^^YMC<CD?<MWLHTbZXZSOQTL@HFKUYZHTRTB5>JSMPNTC<:GHNUS@6CVU^WQKDTQQWYd`[WISPI=6NM\DKFVQKEFKXTN:EY\Y]ZJJPc_cc[e[`OEKKI?8NO\JHAHE=AMX\VSIGJLMMWIRET\dbRb]WA5BDPHJTOVLRLJ@7<KXSWQQLUEE=NLUQW\gdUUUTF=EBL@IRWZKSISC:6PPPPPPPPPP4ACWR[P[]agg^L=><ADQXNK?UMUHB:PPPPPPPPPP-:@UUXFJQeecRJCGODJEYUVAG=F?AFPPPPPPPPPP3=4KUZGFOejgZI>:MCQHXXXRHA893?PPPPPPPPPP8KQUPDBFW]]RD:<FVR\U_baaRM>>:MPPPPPPPPPPFYUPKNMR`WWEKLGMOPKQ\^UTYaSOCPPPPPPPPPPPEOSF@>DEXQYCCLQ[SMLUfZJG\aQIGQPPPPPPPPPPFB<=EQMDLR^KOS[WTRIL]^XFVMF>>GPPPPPPPPPPP;88GOUIIG]SXIOHNTV_b[[S\BCAABPPPPPPPPPPYMNF@AFFGI]PV?A=M_T[P]\ZU@IDD@PPPPPPPPPPUOMA@:>:@=SJXFB?AMEVSVNML>LMSD