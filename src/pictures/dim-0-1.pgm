P5 40 40 255
LKFHPSKEJVTMCCLQTIGOYYPLQOTV\TONQGECEJKTROLN[WJ:FUZQGJTVRGIRVUNOQOQPUPTNTNSIKOWYXUPNWSN@NXaWRKNLKHLVVVMPJJJMNKMMQSVRPRSXZUTMSRPIMS][REHORRNVPXU]USOJHDNSX\Z\RTPUWOOCKPWT[Z_[VEEFLQPWMWW\XSQNLHKRSVS[SRIPSNMFKPRQUPRHKBMKPOJNJVZZXSVQMKLVQTKRQSMJLJKJNMPLRLNDHDLJPQOONSUSSLQNLEHOPOKOTWQLJOKLEJJMMKHBGLPPTUNPQTLJMPTRKFGMNOMPOUTVLNHHCIIOIOMMFLOTQVVVMMJMQUXSJDJNNKRYX^Z\PRGGAHBLM]TRHPPTMOKNGLIJKRUQNKKHFKU]W\__XUJDFFBJLXNM@DFKGGFD@FKIIGMIJJGFAENVVUXXSXME@?CIPZUUKMGMGMGLFIJLNLNHMKHA?DKMPQZXRTNJBABFELPUORMQLSNJHIRRRLLMQMNID@GKRLTRKNQSJF@CCIS\_]VSQ[[ZVRVTSRNNLFPMMFKSWRYPPKKPNN@GAEGS[[TPU__UQRXTMEFNNKTUPDJU[PTKSSPPNSHRLJCKUTJBKZeb[YTOFIJNLMVYQDEPSMRSOTMIEROSNJDCLOGBGX^]VXVPEGHKKRXYLEGRSRWYOZSJFRTPPNJBHJIABNS[XXMD?KKLLUYUJILUOOV]LPLBFJQFLOSMOKHFGSSWQNMDGGLOMUOOEHNUVXZZNNMFGFMFJPUTTUMKFRTYWPNGFJMUPRKIKHJMRVRXOHIGKJNIINPVVUKLNYYWVTWTMMKVSPFHLHCFOXPRPLLNLLNQPLHIR[[WRVUSRTQSKULVORIMPOLNQPIORNMVTSKNLJCCOX]SQRPLFJJMMOPUWULNOQTTWMLPMNQUPKEKKLJHNSZQIJPNF>CCOMQNMOFGLSWUYSWZNNKPOQHOJQQQSTVPKJMJI>IDMBMPUHA?MV][XWZaMNLPOJHOMQTWPOOSNLJHMCMGPHLQML=>DPWVU[`eOHFJKGGQWUQPQXUYOQLNQNNGKGNRQOGFEHPSVWVVNJMMJEHOSRNLISQOCJNVQNEHJNIHJUSOKEKLTQSPNNSLGKJRSWMFEOPGCN^d[SJLLRNMORWUUHHHQQPJOS[XRQMPNWOE=AC;?IU\XRHPTZQSQUX\^TWUYRQSQV]]UOGFHNNCB?F=HJSTUVOV[\ZVSOS\`WTRWVVUTNPTSLLJKKLBDENFMGIFFJIY[ZSQNPUa_YVURNOTYQNNKPNPJGF>GJRLNJLIGMS_YQLNROOQPQKNLRVWTIGGMWYWTONBHJOLMNPNLHMUPJCOSSMOMUPTMPPTTKHEOVYQOEKBGCFDBFFMSUUPI?@GPPKJKRMOPVXUOFAESZ`TTGNGJEC?@FLNNHJMOFGGNNMVSWQOOKRMRC?DNT_ZZNKFGLE@=HMPNLRTTJHJOTSXLNJJQM[OJAAFOQ\U\QPGGOJKEQWVPGLU\WMOW^UQGQQQNMVSKGKKSS]TWPPMKXTUOSZY]TSSSUJNS\UGDNRQQSVVNSRONMTJLDLNMSRTNNVSXRQRUZPLMOG;>FJNSWRU