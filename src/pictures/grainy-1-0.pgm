P5 40 40 255
CDGCEEHFCFJQJGLSSQRDD<DDLI?DW`XNTGZXgWMZ^TPKOD53;ADTYYV[[_]J>9>JIH:GWZPFI>RVgYWXaSTZbS>=HTHKSZX[\\WEF5BSUS?RWYKKHFPPQALH_Y`jubNLPZGQ^lcWJKEFHDP]c]T\VVUXK;?=DFXJEJQ^_UKHGJCILZabOA>HWX_cihh_OQT]DBGFE@PFGHNRYVHDBIT_^_WOH=ITX]S][XWUFOCP79<?@DIAVKF@HE?;?DMQKTV_\OTOPRJVV[WYMP;H>HOMODFDcORMb[MAEU`c]`QIJFOB>BHYY_VVKIDCGBJEPQOHiVTE\W^FJJPMBJOS[TS=>FV[bfaZOJCCNIPHUSNHSPOHYYX>>ALNCLJLQMXJRY`_`^^TIF>AGAI<FGG=AKOPVRN;<CDG9HFSW[`]_b_V\RPIEU>OSWP9=?A8=DCNRQ<<;QOUIVIVUYVU[XNFNOOH=J=SPQN@KJRFQ[[e^WDJN`cd\^NWT\JRRM@?HF?8/BCXMJF=DFWTYfTVINBIOW`ZYTGHMSRPYPAEKUG;*06MJA:;OHYWUaRQ>@FNYVc^c_PG?MJWTUCSWbSH9=@UPE95@6?CIO=6*=JXSTZZ`c_YJVNVLZK\]unfTSN[[Q@;B<>EKD:=08JV\^figrthUWDQ9TL`Ydch\d`bXRG?699CVQHI9APYVX_hYiqsdZGK5HAZSZX^XWZ\`aQF<LLS[QBVJKLNRWW[DXWd[TJMBF;MHGEDOHRR`hVM>OIGdY>HCFJIELQYFMG[VSG?GG?FJPRNPFO_dfSUEKLH\Q2@MTNJACCPPYHJKYSBBBAFWY\VaV^bjZUOC>FHTP@NX\VKAJJSX[SDS_VDBSRZifeccb[jeRKENPVWMMEVdmdVKJO]_WOC\edUPXU^mkkdc]YXYJP@LLSVB?O]d^VHKPNVYMLCg`_UWh_^ZX^SHHGVOG?7BSa]DCPLNLLCDDCMWKF;]\bRVWWQPUXL:7BFIGMC;K[V>CURKI<;9EAHUOM?TNJADHG@EMSI<>GQMGC?AQc]RQLBDSF>9PVY_QH@TWH>MNS?GT\TAJZ\TLWXZXXPZWE;DQKFIYZZ^UGCHH6:GTOIJ\\TJW^bRJFIOFLM`XF5DI[X\^^X^]PGED8;H\TXTg[O>PQVFF=JOSHDUaRFAERYRRPSSWJ@19AONWK^dwYODWJJ:8*=AMBEYiWQIRXVMIRUOIE>=DUUMPT`dn`R=EBD<6;PajYQcnRNAMBBELPOG=:9@DRTRQ\YZRTOG@???7BNeii\gqWO@I=;DLMA<4DDN>=:GHVJJDUQPAC=8;OSfdtg]fURGI6AJ_QHJQZNG335KJUGD:HMZOIB@HSIYYqhN_\ZUOE@@SLGEKVNE=HLQHQKAAKSYTQONSSMUYccIQY]c``WMVRTNMSI=<X^\Qb_THLTWZOZ_gVGHVb^GFLTX\c\ORSRMGNE:C\kcS\VRNVYWYNVWfQM?PTZUNLTKSW`W\V^YQPECEX`bWe\TKWZ]\QNHbSPAP]Z^XOM;>CRW[QX^^OCERX_WNOGB@TPTPHF;SKUMUTUhl\S64>P_YS^h_MGRXWTMLNPIEONQQNL>BFWc^[H