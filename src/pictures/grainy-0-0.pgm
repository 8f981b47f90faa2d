P5 40 40 255
MSSLYYaOF9CQ[MES^bSIS]hVQUk]UIG<INL::ILQVN@8OOXFI<EMWOFJO[TFDKZFACXSOFA9HX[XFD=I_UC9DFCAHNJMTLDCPaQA,=IOCGBMP[TKQ]bbQH>H`ND@E>9=?F?GLD<:VheO7<>N=B7GKQLOR_ii\A9?eTTRRE5CJUKSZN:2L\ZK;FK\MPGPMXPUJTXZZJ>>^OF?CA@MNJBQUI;AOSPKCIMZSIJMURMWTbWa\YHF^NJCEIEPTNOVSPJRSNJGIZfplULGU\PPGYLUJSMMUN>0<KY`aXJRLZ_lh]QMO^abdVOGUYLIATPZGAGPTVQIKQSU`dYI=SXffjc`\a[^c[PGP`JF1LKUA4<CX_RUQYNNXbWOBOGVbnebQ[PY]YUTbgVOBFIQNAGG]d]^YYE9AV\M?A:LYnfkVaYic\Z\_WOUYRC;GIRL_YQTX_IAGZcTJC=?M\VNE]bhecdWPDN[dP>3ABPWb[WMM\KJJdbL>@@AAIC<=TgbZ\dTF6=GX[OEJGNR_VZOSiYWEXOA6CMMLB;,0>QU\X\LJHFDLUVMSSYVQW^TUhh[JUUI7>Q\YE8:CQTWMGNJL@<AKS[Qd[k]EQiachdUHUYK@NabWLCDJSQUPRLPPSQWSF?9Vamh@Qg\YYZT\lfQIR_SKEKISV]^XWW]VNRZTFCDS\el9Ia\RF=DTg\OVdhL<6DDMR\VV_ccTPY[TC<;E\`e0=IFLIQV_hULOZ`LF7A>MIQKVV`[RMPWYMPCDLS`4BJNFAEIKNLQQX^YF==AJSSEFOULOO[T[DODUWZ^CDGCEEHFCFJQJGLSSQRDD<DDLI?DW`XNTGZXgWMZ^TPKOD53;ADTYYV[[_]J>9>JIH:GWZPFI>RVgYWXaSTZbS>=HTHKSZX[\\WEF5BSUS?RWYKKHFPPQALH_Y`jubNLPZGQ^lcWJKEFHDP]c]T\VVUXK;?=DFXJEJQ^_UKHGJCILZabOA>HWX_cihh_OQT]DBGFE@PFGHNRYVHDBIT_^_WOH=ITX]S][XWUFOCP79<?@DIAVKF@HE?;?DMQKTV_\OTOPRJVV[WYMP;H>HOMODFDcORMb[MAEU`c]`QIJFOB>BHYY_VVKIDCGBJEPQOHiVTE\W^FJJPMBJOS[TS=>FV[bfaZOJCCNIPHUSNHSPOHYYX>>ALNCLJLQMXJRY`_`^^TIF>AGAI<FGG=AKOPVRN;<CDG9HFSW[`]_b_V\RPIEU>OSWP9=?A8=DCNRQ<<;QOUIVIVUYVU[XNFNOOH=J=SPQN@KJRFQ[[e^WDJN`cd\^NWT\JRRM@?HF?8/BCXMJF=DFWTYfTVINBIOW`ZYTGHMSRPYPAEKUG;*06MJA:;OHYWUaRQ>@FNYVc^c_PG?MJWTUCSWbSH9=@UPE95@6?CIO=6*=JXSTZZ`c_YJVNVLZK\]unfTSN[[Q@;B<>EKD:=08JV\^figrthUWDQ9TL`Ydch\d`bXRG?699CVQHI9APYVX_hYiqsdZGK5HAZSZX^XWZ\`aQF<LLS[QBVJKLNRWW[DXWd[TJMBF;MHGEDOHRR`hVM>OIGdY>HCFJIELQYFMG[VSG?GG?FJPRNPFO_dfSUEKLH