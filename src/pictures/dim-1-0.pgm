P5 40 40 255
BCE@EKQTUVQNMY]VOKWSOHIGKJNIINPVVUKLNYYWFIFEIPTTU\WUQ]aVNKSQPLLNLLNQPLHIR[[WRVUSEJIIFISUVXSTN\`]QKOSRNMVTSKNLJCCOX]SQRPLHKOVRRSSLOLVNUX[QLHMMNQUPKEKKLJHNSZQIJPNRSWOOQZZNQMYRWRTRQJNNNKPOQHOJQQQSTVPKJMJONPNRX[UHNKRKPPOPPLNMNLPOJHOMQTWPOOSNLJHMQPOT][VIQJRPUQIKOTSOHFJKGGQWUQPQXUYOQLNCIPY\^QF<DFTQOJKRQRLNJMMJEHOSRNLISQOCJNVCGT[`XNF?HGXSRFILPPINNSLGKJRSWMFEOPGCN^dFAMPWOJBFLNXRULOSQPHOS[XRQMPNWOE=AC;?IU\GADLNNJIKNOSPRPMNHMKQV]]UOGFHNNCB?F=HJSTMB>FJTOJGHQSTNROVPXXTNPTSLLJKKLBDENFMGIFQKAKHVRSFAFIPINJRT\_YQNNKPNPJGF>GJRLNJLIPQGKL\WQGCHIPMSOWW\WTIGGMWYWTONBHJOLMNPNPVOTPWMNMOLJONSPWTUQTKHEOVYQOEKBGCFDBFFMIJGHHLBFJSORQPTTZSUQOFAESZ`TTGNGJEC?@FLNJJDD>B<DGRPSLMRUSR[_RC?DNT_ZZNKFGLE@=HMPNK?@=FJOMLPQPPY[TSXZJAAFOQ\U\QPGGOJKEQWVPNDEBIPSPLNKLLSXVTSPKGKKSS]TWPPMKXTUOSZYKIMLJEJRQRLKIHOUWTPNNSRONMTJLDLNMSRTNNVSOPWRMGIOLQLNGCGNRSTYZ\TVVUWNMIMUUXSJMISQQVZVOJITQZPRHGGOILLTPPPRSQVOPMPUUWVKGBGHUXXTNNR]ZZTUOHHLJMRTOIPTYRRMPVV\TZWSQGHJLNSXUPPYVVTSKADJMOTUQLVYULKNSUPUNWRRJEFJFMX`\QIMLMPME;IR[YZZZ\_aVNFOTSKMLRJMLNLMBKUffXLFGGMNFAEPUUPVY]\\XTNQOIEGPPMLINIK?FN[^UPHHIKSIPIQMMDHLWWVSXQQGNKKPNUWVWJKAGMX[XYUUSSXPSGH@ECHFLRWTRKE:HOUWW\WPNDFELRRONXX\VSNKMLMJHFCDHTYYUPIAKPXXUVPLJIKLOSVPJMQ[VVJONOOMKMJLJXYVRRK@AM[[TNMMPNMLJNPMJJLQKNFMLPVXXXRVOVOSTVLE@ISSJDNYXRJJCANNRHHFKURSPQVY^`^_YSNJQPLDDMTRNJU^[KDJMOQNSNOCMQROIQU^ae]^SQILMJDGIRX[WMS[WKBMQSULTONBOV\TNPOUUVW[VTLLIIIEEMX^`[]YUPOTUWURTSSLZZ^ULKLTSRMUNZNODGHIHLQZ`YSPWYVHFHLMPNKHQRXVNGHSRJKRPQMPNMMFJIPU\YOLTVUHBGJSRTNOPPNRID@LLMOTOLOMPJONXXUVWSDEOPJEBLORQTRPJNNQEBBPPKRTXNQPPGJMZ\ZVVUSTWVKQJOTRRVWTKRSSHHLRPR\[[SWRQFNQ`_VKOSUUW[UPOLLFEHOLJNTNILW\VSUTRV[XQFJIX]XHHMX\^\V