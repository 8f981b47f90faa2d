P5 40 40 255
EM=HEZX[WIGGRYTKFKWQQHGCBIORFJOaTJBRZ`SRGIGIDGSUVHNQY]S>?K]PRMKKALJTHCBTPJ@M\fWN;GL`NA@NVONSa]YGGGOKLEFQRUN\SUJWMLBMUca[HFOPD4;E[bbSNRc`^XZZWZTa^^JLIWRTIHCHJVPUKISTVKBFPSMFFCKV^^TUNYRZ]VG@DZTXOXMK<CEWKQYIKFKBKKOOKNPUY[]b^e][`[QECMJOQ\RH;5?UHTe`WJMEL?MV\OIM\X]WUVWRMOOPMQEHN_UPJDT`NX\YGFJIUJ\UcS_XcXg`SHHJHTLUHO@EKYZZaUdXFSYfY]WX]NWO\VY^^RZOG48DDRAMH[W__YKMZRXMO`WaYfdeaRTVjla]UMMAG16<U]L@9GTchZVRUHLJHf[kblb]SMLTdmY[HJ?BJ?ES_dVQMR`ju]L@@@<L^qb]T`dd]^ZUagd[UWE:>KMWRZMSOU_fkVM@@IN[Yj`ZFXUXJXYLRVeVNWQNCVXbEGDX`adg`K0)8SYV_[]J9GX]WV^MYUlVQSOH=YZ]B@;CWai]PH=3?W_QVTMG;MOREGVXjZbFIHONIRSIABTM\RWMLUKCGX^KXWUMFAJEB=RWgZXGJMTTKPCAEQdYfZU>=TbcWX[UW[cVVKJ99CX^hZVAPOZ\UO@FS[i]ZGA;AXjsh_ZXW`m_YIJ3;;XU\XUPQV^jZR8ERXeYSLBA;Ulwqg^R[al\\XWBFJa[[POKRLQ\TJ;N^UWJLHIFDZptk\XL\`i[\^fXPK_c\PEE@:@TOK4EPPSDGLLI=QahZIRLacn`b[cVGIYbULILFAFOHEAZbWJ;AJQMHXkhUDQN^^bU[T^SNPQWILJKCGPQEEBPTPG<9GNVW[fYROSFjj^KODIEJMJQHQS[Wcr_J@PZZPQQLHQW`VWKPYTGmcXBNHJ?EIAJDLNPT]hcOS[eXKMYZNOWcXQHOXNN]Z[OSQICCLMWY[Z`bbb]VV\]PDRdiLDI^`^WX]TWSKXPRXSTSbZUSWT[_bTSR[ZZL@Nco^MJY^iadi]TOCWQMSSjlygYVZ\\b_[JNDLKGASbo_SAMM^\dn`[XDPABCNcc`IFEPLQYaXFC<R[aXYW]]ZG>:FGRZ\XO=F>JJO[ZSBHOXRTY_UAF<PVcZKKT\`QCDNMRR]SOCK9GBHFJABKXaUXP^UNQMWZceRVSX]QHDHAGFP;YJXGULMKOPRR`_XUUXZWfbYOLRP[c_dYWJFAMNE7b[\JGAIEIN[U\[WMBO^fj^ZLFCMWg`]KOLB89BC@\\SQLOX[XRPNUTJILXZYYQRA=.?JhlcTKVORMSWXMOFOPY`TOMNRQ_XQDPOVG=GDD08J`l[I;LOPR]lgSNLXgc`OVPBJLWNKQOIH@>JPO:<LYg_S=:AO\b^XKNIRbaeFKRQPFSWSRLJRQLQX^IAKL][aM@;BFGHDTUBK^^_L[]VUFHJT_PINUOJU]R=IDYRdONBPEDA=NPCITU[V_VMPDFG\]PDWd]QRTO<E=K>TKaX^HBNR]TJKSNNXfYHLE@8WaSEUcWGKHMCNCGCFCVX`PX\cRKUMQKPU[SCBDFBNSJJX\SJK>?GXN@FLSOT[Z^gi