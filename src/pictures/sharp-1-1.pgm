P5 40 40 255
[KMNWWZUTPeon\V]bVLTms`YRccTNKT\_^TFEHNTXLKMTTWVRP[\c]ddeTELdsh\OWdZVEIRYVNAJ@LMTKQJPITSJFQO\WkeaPCHXdbSBFQSOAAHRYTW[TNUWIDCH=?CA?EBSUnjcXD>G`hW>IW_aPJFT[RSXUGGLG58:2:GRJNN``bd]kP?<SeWNRXR[Z^\dgc^\ZPOMO;AA>BK]PHJbdTRN_RLN]k`Y[_V]df\YQSMVWNMHN@?@DOFK@EUknVWNWOSXZehokb[[hdZNHJOYb[ZHQID=IUII@LUb[IOMOHU_`^]X^XbWYRF<32>Rhc[HKHG?JSOHDUenaKQRUDDQNUSUTS\PPRJ;06;I]fXGLNS>JOYLNXcdPBES[F>EOXWMNKWNKUUE=EQMUWSJIQ[SUSTIY^haOIGUQJANN`\YRMPHMZWI@RVPRPO?AOQLQUVG[U]OOQMQMHCO^rgVNFVNRXSSPZ]Q[VPNDTRRPT[O]Xd\[^WQADH]drYMFKUMSRIKCQIQYc[LK^_YOJLGTWedlqbO7@H[cfSBIS_TYZROLRHO[hXOTU[RJELT\_ca\_]P:7AT\WQJ^haUXVQFDI<RQ`UBQV\^QRF\Z[PPOQNLAB@JHMPOcc[OVaWGFJCKHPMBJNOQGQKXVPODE8AENHEEAEQTbUYU`ULACNNYGHQPSXQYPdPTONSKSNHRP\Z_MDFLSLPRSRFCAKRXTN^[UVOTNXHAMVjY\UNZR`]^MBLPOBLMND;=BLSS^ZajbZTT\f_UZbnihh\_V^^cYMSTUNSWMJ<<BNOKV\`g^SVUYORRWciolp_SRW^UPHNIRKXY]XB8G[bUS[]jhUVTXHJ\[\WdjhXGNSb_aSMFNKP]ZdMPP_af][RZZMRZQ=;UUTM[dgR@EMZPOOOWZRFMYdNFBQ^faYUKTQSSVMRYRBFMb_WDADOQKLSgiUJSci^TNSVVXXTCOMVMXX_RGDMY^^YMC<CDFDIWcYRUb[M??JIAER[KUYZHTRTB5>JSMPNTC<:ETHJJ_UPOSWKLKOF9AMMd`[WISPI=6NM\DKFVQKEGPMDCW[RDAGAJ@I<>FLEe[`OEKKI?8NO\JHAHE=AILKGUbiWJ>QKO<>BINJ>b]WA5BDPHJTOVLRLJ@7<B:C?RXd`RCPKO>HGLFJFUUTF=EBL@IRWZKSISC:6=>FO]ba[VMWILIFJADDHgg^L=><ADQXNK?UMUHB:7=GOV`cgZYNFDQXSGHOUecRJCGODJEYUVAG=F?AFAJNU`goc[VNCI\bTCO]]jgZI>:MCQHXXXRHA893?9GRSVR\XYQJ?HS_YQLXS]RD:<FVR\U_baaRM>>:MN[YYU[XKLBNGXTSHE=EDWEKLGMOPKQ\^UTYaSOCPNRUVKOIK@??DHF?AH<:4YCCLQ[SMLUfZJG\aQIGQHLQ]N\TW<>GMJHNA?;GH^KOS[WTRIL]^XFVMF>>G:CJaT_RW<KQQKNUCACMC]SXIOHNTV_b[[S\BCAAB3MLbO]IRH]haa]aMMP]W]PV?A=M_T[P]\ZU@IDD@<HGSNTDJG_a_W[^RPPXUSJXFB?AMEVSVNML>LMSD:@KWKJ7D>XSSJXjl^XV\