P5 40 40 255
TYadn`b[cVGJYaTLIKFAFOHEBZaVJ;AJPMIYkgTE[\^_`VZU\SNPRUJLKJDIPOEEDQTNE;;HOVW]dXRPVbjgZLLEHFKLLNJQUZZgmZGDRZXPQPKJSY]VTLRWS`i_PFLIFAGFDHGMORWaf\PV^`SKQZVNR[_VNKRTJV[ZVQRNFCGLQXZZ]abb`ZVY\WKKZf\HFS__[WZYIOORTQUUST[^WTUUX]aZTSW[ZREHYifUKR\ddbgcLLGPSNQSbkum^WX[\``\PLGILHCM]jeXGIMX\akeBRIMDBCK]caOGEMMOW_ZKD>LY`ZYX[][L@;CGOX\GN@E@HJNZ[TEGNWSTY^VDE=MUa[MKS[`SEDLMRR[KODJ:GCHFJBBKWaVXQ^VNQMWZceSUTX]QHDHAGFP_YKWHTLMKOPRS`_XUUYZXfbXOLRQ[c_dYWJFBMNDea[YJFBHFIPZV\[ULDQ_gh]XKFEOZf`[LOK@9:BC\\YRPLQYZWROPURJJOYZYWQN@:2AQij`RNTPQNTWONLIOS[\SNMPRV]VMHOQQCAFD=3?RdfTDAMOQVbjTQMQ_fbXRSJFKQSMNPLIE?CMPF;CR_cZI<=GU_a[QLKNZacTIOQPJMUUROKORNOU[REGKU\_VE=?DGGFWUIHW^^SV\XUKGIP[ULMSQKQZVDEFRU^WOFKIDB>OOFHQUZX]XOOGFGW]SGR`^TRTPAC?HBNM\Z\MCKQ\ULKQONWd[KKFA9S_UGRaYJJHLDLDFCECSX_SW[bSKUMQLPU[TDBDFBNSKJX\TJK??FWNAFLSOT[Z^giX\^]WZTPJJFABDEMYPUOTHBHCFRaVEHV\VXYZeeaQ^caVWSKFDFBING@DIQPTMDFEHOYN@@RRNP^fki`hoiaUZSMC?D?F>79GQPIOMOSTTWUK@AILQQZ`kcc[ZXSRUURQSTKD813DPMJMRRVTWXXLFHMPOLS`miiWSTZ_bXJCFHHGB96AMMEDIMMLPUXUTTW[VOR]bUPJRakjh\OFCELXXE6=MVUSPPQROUZYRR[c_TQY\M>IQ^_[UIA78>NadXNMW^`^UNRRVW]_TONVVZZ^YK=ER\^VRGIFLHJTVXTQUX`ccbhflaaPA8:KVWUZ]VF@DNZVPFLUVJ<DHXUQNISYc`\W[V`OH7<CKPVWXPKNIN[_\Y]eVC5DGQMCK=PQgaWURPL=74>JMMPLWMMPJKPUTVVZQKITJFGJTBNSj`PAANJ@0;FSIILQUGG]ZPOKRORONPUXI?GO[MT\iaXPURD4#.=QSRT[[RLOUVUNI>=>N\cXF9@LWQQU^Z[Xb_U@--ALMO\aSIEHKQWQMGKOWZYOG@ELUTXZWMS\_UKA;@SUY]fZJIG>BIMF?@FLS\ZUPMOPZ]`[MBHSTKC@BKSOOUUF<ENEGRXWTU]a_ZTQGFMV[Z\WKDDHHC>BO\\UZbZA<KWSVZVUTVVUTRKNLRRTUYTNEABITRGEIOHEKOE<@ORRUUZji`WWTNLOOMMKJKCJNKHEPJKLQQMPVaXMFOHNLCMbeWJDBABO[_ZWRQCGONXV_TYTWQSJFFBJKPBBF8PcqdYND>IR`abTTRIBMP`_\QXUSK][]YUMKIA