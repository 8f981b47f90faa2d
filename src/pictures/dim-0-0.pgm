P5 40 40 255
OOPPPNLGMOXURJKKG>=BLKFHPSKEJVTMCCLQTIGOKIGGINPNMNYUSGIGGCEKROLN[WJ:FUZQGJTVRGIRELMKFHPTXZ`XVLNIJHOUXUPNWSN@NXaWRKNLKHLVFMKQLOSSY_fXQAD@NSZUZUTMSRPIMS][REHORRNVWWXWRKPS[[\RSLMDMS]QWOOCKPWT[Z_[VEEFLQPW]]_[XNKMSUTLOMJAJU]OSNMFKPRQUPRHKBMKPOJN\\_WNDBHHHDBHRRJKW]RLJKJNMPLRLNDHDLJPQOOTXWTGDDKMNJIJROFEPWVJOKLEJJMMKHBGLPPTUNPUPIE@EJMHIFNIPHIHTUXLNHHCIIOIOMMFLOTQVVVOK@=?KPOJPLWQSFHNYTYPRGGAHBLM]TRHPPTMOKNNKDACOMOGTNTIH=IOZOWXUJDFFBJLXNM@DFKGGFDIJOLJMPPMQNLIH@GLXMUSXME@?CIPZUUKMGMGMGLQOUQSTSSPQLFHGEDDMKRRTNJBABFELPUORMQLSNJPORSSPSPRKGCHMQNPUUOKNQSJF@CCIS\_]VSQ[[ZMLHOOPMRVUJFCNSYWZXSPKKPNN@GAEGS[[TPU__UNNLOGGIRWSKJJXYa\_WRSSPPNSHRLJCKUTJBKZebUQPKGFFMSXSQRZVUOWOOOTMIEROSNJDCLOGBGX^]UNJGFHHLKKRRZ[[QLMIJOZSJFRTPPNJBHJIABNS[JA?DFGGMMIJGJNVQJJLNLPLBFJQFLOSMOKHFGSSWD@<@FLMROKFIMVZTOKQONNMFGFMFJPUTTUMKFRTYBCE@EKQTUVQNMY]VOKWSOHIGKJNIINPVVUKLNYYWFIFEIPTTU\WUQ]aVNKSQPLLNLLNQPLHIR[[WRVUSEJIIFISUVXSTN\`]QKOSRNMVTSKNLJCCOX]SQRPLHKOVRRSSLOLVNUX[QLHMMNQUPKEKKLJHNSZQIJPNRSWOOQZZNQMYRWRTRQJNNNKPOQHOJQQQSTVPKJMJONPNRX[UHNKRKPPOPPLNMNLPOJHOMQTWPOOSNLJHMQPOT][VIQJRPUQIKOTSOHFJKGGQWUQPQXUYOQLNCIPY\^QF<DFTQOJKRQRLNJMMJEHOSRNLISQOCJNVCGT[`XNF?HGXSRFILPPINNSLGKJRSWMFEOPGCN^dFAMPWOJBFLNXRULOSQPHOS[XRQMPNWOE=AC;?IU\GADLNNJIKNOSPRPMNHMKQV]]UOGFHNNCB?F=HJSTMB>FJTOJGHQSTNROVPXXTNPTSLLJKKLBDENFMGIFQKAKHVRSFAFIPINJRT\_YQNNKPNPJGF>GJRLNJLIPQGKL\WQGCHIPMSOWW\WTIGGMWYWTONBHJOLMNPNPVOTPWMNMOLJONSPWTUQTKHEOVYQOEKBGCFDBFFMIJGHHLBFJSORQPTTZSUQOFAESZ`TTGNGJEC?@FLNJJDD>B<DGRPSLMRUSR[_RC?DNT_ZZNKFGLE@=HMPNK?@=FJOMLPQPPY[TSXZJAAFOQ\U\QPGGOJKEQWVPNDEBIPSPLNKLLSXVTSPKGKKSS]TWPPMKXTUOSZYKIMLJEJRQRLKIHOUWTPNNSRONMTJLDLNMSRTNNVS