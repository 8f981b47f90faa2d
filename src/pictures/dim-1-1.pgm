P5 40 40 255
OHIGKJNIINPVVUKLNYYWVTWTMMKVSPFHLHCFOXPRPLLNLLNQPLHIR[[WRVUSRTQSKULVORIMPOLNQPIORNMVTSKNLJCCOX]SQRPLFJJMMOPUWULNOQTTWMLPMNQUPKEKKLJHNSZQIJPNF>CCOMQNMOFGLSWUYSWZNNKPOQHOJQQQSTVPKJMJI>IDMBMPUHA?MV][XWZaMNLPOJHOMQTWPOOSNLJHMCMGPHLQML=>DPWVU[`eOHFJKGGQWUQPQXUYOQLNQNNGKGNRQOGFEHPSVWVVNJMMJEHOSRNLISQOCJNVQNEHJNIHJUSOKEKLTQSPNNSLGKJRSWMFEOPGCN^d[SJLLRNMORWUUHHHQQPJOS[XRQMPNWOE=AC;?IU\XRHPTZQSQUX\^TWUYRQSQV]]UOGFHNNCB?F=HJSTUVOV[\ZVSOS\`WTRWVVUTNPTSLLJKKLBDENFMGIFFJIY[ZSQNPUa_YVURNOTYQNNKPNPJGF>GJRLNJLIGMS_YQLNROOQPQKNLRVWTIGGMWYWTONBHJOLMNPNLHMUPJCOSSMOMUPTMPPTTKHEOVYQOEKBGCFDBFFMSUUPI?@GPPKJKRMOPVXUOFAESZ`TTGNGJEC?@FLNNHJMOFGGNNMVSWQOOKRMRC?DNT_ZZNKFGLE@=HMPNLRTTJHJOTSXLNJJQM[OJAAFOQ\U\QPGGOJKEQWVPGLU\WMOW^UQGQQQNMVSKGKKSS]TWPPMKXTUOSZY]TSSSUJNS\UGDNRQQSVVNSRONMTJLDLNMSRTNNVSXRQRUZPLMOG;>FJNSWRUZ\TVVUWNMIMUUXSJMISQXTSQPQQMJGCDGJIL[WWNPPPRSQVOPMPUUWVKGBGHLKKGOKNFEFCJEIHO\\XPOIPTYRRMPVV\TZWSQGHJSOLEMFHABEJUTWSVWXWRQLVYULKNSUPUNWRRJEFJNNOLROMD=>IOPSPUNURVZ\_aVNFOTSKMLRJMLNLMSWWXRQLHA:DQ\YSLGJRVY]\\XTNQOIEGPPMLINIKLRTWQSMJCBHUWRJCEIPOLWWVSXQQGNKKPNUWVWJKKRTQHEEHLNSYSJC?IIRNFLRWTRKE:HOUWW\WPNDFCFKIKFKMQPTZUPFFIKLMDHTYYUPIAKPXXUVPLJIKHGJEJHWUVQYWQPIJIMSXLJXYVRRK@AM[[TNMMPNMIJHFHMUQJIS\XWOOIOTYVOVOSTVLE@ISSJDNYXRJKORRLRPKFLX[UUOQNWXW_YSNJQPLDDMTRNJU^[KDJXYTLPHB@LZ\VROOPXZT^SQILMJDGIRX[WMS[WKBOWYPLMKFNPWOTTXUWVSJ[VTLLIIIEEMX^`[]YUPOTWQKKPRJONRHGFQVZVPNUNZNODGHIHLQZ`YSPWYVVRRPSUSOQJD<BEQU]SLIRPQMPNMMFJIPU\YOLTVUQPNMT^VQMKE==@IRZSNMTOLOMPJONXXUVWSDEOPJOTZOSYXVQOOHKKLJPPQJTXNQPPGJMZ\ZVVUSTWVKPSXJLW]\UOQLQQSMLTXR[[SWRQFNQ`_VKOSUUW[UZYZROWXYSQUSVRMDHW\YTRV[XQFJIX]XHHMX\^\VUVPQPVMOORMIMKMLUZ]Z