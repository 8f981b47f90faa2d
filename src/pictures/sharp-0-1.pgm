P5 40 40 255
]b_`_e`_b`SJS[gfUTcm^PUTPPU[[^f`RSXaFJM^[ehi[XVifeX\ijbRCDQZSPV^WSKXT_hm^SQ^IHIbaeWTLPRe]\IWViUPA>LLWOO]]fPTEFKWLLH^HAJZ[ZPLCIFaMXNgWW:>:DIENST`bqb_JEF[PTMWI@LR]I?<ALEVBUPgPL2:;KPHCGSacg]UIDIRMZ\XM9KO[DHIQFBOLTWgUD/8E^WL7EVha_VRIMW^VWYSSDNXF97?LIDLPUSWVRC<AX`SABLQNSQMGN]VTN]YWKIOCDFGKACFIFGQ[YOGRbmXMEF@L]kbUMY[]RZ[NI<DHJOH=35>>KIOT]]UQU[MVOO7MWfTZUZSXV[ZNLIDWW]YF==DDJLSTXW[YMNAJBD5?IZ[]_Z^_^TI?CLNcSUM@47DTWWUMPEQH;<7JIND=GLHOW[[_cP>8CKGVNMNLOMVc`dbYL8F>78?FB@=1?S^]]fkqn]B3=AG`USU[WOJU`oeOB7LFEAINRHOIMWNSQfqrjVHBEFHOSJPTbXRL\mdYLQZWKHFBA9FGKYONObqobVGBAGOMUELCSLE8Pk_TKchl\XJAH=QPUWDFH]eaWSLNIKDEM;3(>KSGPaacYh`cWQC>KPZOSZWWYe_`V`QPMC?BHFFCJKF>FPORTf[^[RNI\T^PVUUVY^QQG]Ta^YOGHRSSVUURKAFVbcPTLULR]``MLOVWXUDF9JCZaZXPHY`fbYPG@?L[^^S\NVR_dVWGSMKLPL>>BFEO\VYbNTWYYSQLJSbi]VVbRQKaic`R_^VZTUMRRH?@KGK[KMNWWZUTPeon\V]bVLTms`YRccTNKT\_^TFEHNTXLKMTTWVRP[\c]ddeTELdsh\OWdZVEIRYVNAJ@LMTKQJPITSJFQO\WkeaPCHXdbSBFQSOAAHRYTW[TNUWIDCH=?CA?EBSUnjcXD>G`hW>IW_aPJFT[RSXUGGLG58:2:GRJNN``bd]kP?<SeWNRXR[Z^\dgc^\ZPOMO;AA>BK]PHJbdTRN_RLN]k`Y[_V]df\YQSMVWNMHN@?@DOFK@EUknVWNWOSXZehokb[[hdZNHJOYb[ZHQID=IUII@LUb[IOMOHU_`^]X^XbWYRF<32>Rhc[HKHG?JSOHDUenaKQRUDDQNUSUTS\PPRJ;06;I]fXGLNS>JOYLNXcdPBES[F>EOXWMNKWNKUUE=EQMUWSJIQ[SUSTIY^haOIGUQJANN`\YRMPHMZWI@RVPRPO?AOQLQUVG[U]OOQMQMHCO^rgVNFVNRXSSPZ]Q[VPNDTRRPT[O]Xd\[^WQADH]drYMFKUMSRIKCQIQYc[LK^_YOJLGTWedlqbO7@H[cfSBIS_TYZROLRHO[hXOTU[RJELT\_ca\_]P:7AT\WQJ^haUXVQFDI<RQ`UBQV\^QRF\Z[PPOQNLAB@JHMPOcc[OVaWGFJCKHPMBJNOQGQKXVPODE8AENHEEAEQTbUYU`ULACNNYGHQPSXQYPdPTONSKSNHRP\Z_MDFLSLPRSRFCAKRXTN^[UVOTNXHAMVjY\UNZR`]^MBLPOBLMND;=BLSS^ZajbZTT\f_UZbnihh\_V^^cYMSTUNSWMJ<<BNOKV\`