P5 40 40 255
QHGCBIORFJOaTJBRZ`SRQMLFNW[ZUPIOVZWLRMVJRMKKALJTHCBTPJ@M\fWNLIB/<XWSNXZR^_YEDIXZLEFQRUN\SUJWMLBMUca[VLK>PbeVFIQScigJ>DUZWZTa^^JLIWRTIHCHJVPULK@AK`]^OZUNT`jUINUNNYRZ]VG@DZTXOXMK<CEWLH>KLXbm\XQSOSc`___I^e][`[QECMJOQ\RH;5?UVR6B@LRaaldgOOWhmhgPUVWRMOOPMQEHN_UPJDT`g`MNKTgfdbfs_VK[dlp`SHHJHTLUHO@EKYZZaUdX]XOPGRXZ\`_hYT>MV\bTG48DDRAMH[W__YKMZRXMROHC;EV]^\T_ZaFFFWd_G16<U]L@9GTchZVRUHLJE>>IEC?IP[KTHVGLIMUQJ?ES_dVQMR`ju]L@@@<LOTKLHHKPIRESDVNSQah^>KMWRZMSOU_fkVM@@IN[T\V]UUHD=DCGANNVK]\\CVXbEGDX`adg`K0)8SYVL`TP9JLUKIB<ALQXJVHN=YZ]B@;CWai]PH=3?W_Q;HBLEPFDEGC7CLZZOG?IIRSIABTM\RWMLUKCGX^K:>>C?SGNAD@6GHWLPB>4KPCAEQdYfZU>=TbcWX[UFD?GFYID6EST[SZPRIK?UO@FS[i]ZGA;AXjsh_ZXUTJIBTGH;AWadTSRZUTLZR8ERXeYSLBA;Ulwqg^RJJJMNWZRNNamjVUV\QLSTJ;N^UWJLHIFDZptk\XLGDNZTU[aaKV]dVSZ[Y[aOK4EPPSDGLLI=QahZIRLK9NWZXa`ZIMRdegZJJLUHEAZbWJ;AJQMHXkhUDQNRJW]Z\XYUNSV_fgdTQVTEEBPTPG<9GNVW[fYROSFE?HHY]`TXQTM[bsc_GKBJ@PZZPQQLHQW`VWKPYTG=@AAKPZT_R\KUVb]`XaTOS[eXKMYZNOWcXQHOXNNILJDGJ^Z^CTGTVVWT[acVV\]PDRdiLDI^`^WX]TWSUQA??SPXDSGIIAFEYbcR[ZZL@Nco^MJY^iadi]TP\^I:>PML=MSVL>??LHNNDLKGASbo_SAMM^\dn`[TZP@7FHJGCEMWSLJRWLEC<R[aXYW]]ZG>:FGRZ\XSOHB@OIF>AFYhePKRaYLF<PVcZKKT\`QCDNMRR]SSDB=JXR[YWQ^jiVYbnfXQMWZceRVSX]QHDHAGFP;==C=FR^[a]]b_UCJ`jcYfbYOLRP[c_dYWJFAMNE7HRXRZ[feh\_fe^SYfhWPj^ZLFCMWg`]KOLB89BC@O\bbc[dZkYYVUZOVYXHAYQRA=.?JhlcTKVORMSWXf\jfkOPTaOKT]iVPCHLAG=GDD08J`l[I;LOPR]lgb\jg[>HV`F6:GUMHEJRH@>JPO:<LYg_S=:AO\b^XQIYTQ9@FE?8<KQTBMVh]QLQX^IAKL][aM@;BFGHD?;FEIAK??CMBOM_Q_afZUOJU]R=IDYRdONBPEDA=<7=BFPMECX_V[Y\NUV_Xd]QRTO<E=K>TKaX^HBNRQC9>FSNKL_`ehhb[^UWPcWGKHMCNCGCFCVX`PX\cYN?BEHJQ[hZ]_aTFQMOK\SJK>?GXN@FLSOT[Z^gi[I>@LFOR\\LTaf`RUNIQ