P5 40 40 255
IJKIJKLKIKMPMKNRRQQJJFJJNLGJTXTORLUT\TNUWRPNPJBBEHJRTTSVVXVMGDGMMLEKTUPKMGQS[UTTYQRUYQGGLRLMRUTUVVTJKCIRSQHQTTNMLKPPQINLXUX]cYONPUKQW^ZTMNKKLJPVYWRVSSSTMFHGJKTMJMQWWRMLLMJMNUXYOHGLSTWZ]\\WPQRWJIKKJHPKLLOQUSLJILRWWWTPLFMRTVRVUTSRKPIPDEFHHJMHSNKHLJGFHJOQMRSXVPRPPQMSSVTUOPFLGLOOOJKJZOQNYVOIKRXYVXQMMKOIGILUTWSSMLJIKIMKPQPL]SRKVTWKMMPOIMPRVRQFGKSVY[YUOMIJOMPLRROLRPOLUTTGGINOJNMNQNTMQTXXXWWRLKGHLILFKLLGINPPSQOFFJJLDLKQTUXWWYWSVQPMKRGPQSPEFHIDFJIOQQFFEQOSMSMSRUSSVTOKOOPLFMGRPPOHNMQKPVU[WSJMOXZZVWOSRVMQQNHGLKGD?IITNMKGJKSRT[RSMOIMPSXUTRLLOQQPUPIJNSLE=@CNMIEEOLTTRXQQGHKOUSZWZXPLGOMTRRJRSYQLEGHRPKECHCGJMPGC=GMTRRUUXYXTMSOSNUNVWb_[RROUUQHFIFGJMJEG@DMSVW[\[ab\RTJPERNXUZY\VZXYTQKHCDDISQLMDIPUSTX\T\`aZUKMBLHUQUTWTTUVXYQKFNNQUPISMNNOQTSVJTSZVRMNIKFNLKKJOLQQX\SNGOMLZTGLIKMMKNQUKNKUSQKGKKGKMPQOPKOWZ[QRKNNLVPAHNROMIIIPPULMMTRIIIHKTTVSYSWY]UROJGKLRPHOTVSMIMMRTUQJRWSJIRQU\[ZYYYU][QNJOPSTNOKSZ_ZSMMOVWTOJVZZRPTRW^]]ZYWTTTMPHNNRSIHOWZWSLNPOSUNNI\XWST\WWUTWRLLLSPLGCIRXVJIPNONNJJJJNTMKEVVYQSTTPPRTNEDIKLKNIEMVSGJRQMLFFDKHLSPOGROMIJLKHKNQLFGKPNKIHHPYVQQNIJRKGDPSUWQLHRSLGNOQHLRVRIMUVRNSTUTTPUTKFJPNKLUUUWSKJLLCEKROLMVVRMSWYQMKMOKNOXTKCJMUTVWWTWVPKKJDFLVRTR\VOGPPSKKGMOQLJSXQKIJQTQQPQQSMH@DHPOSNWZdTOJSMMED=FHOIKU\TQLQTSNLQRPLJGGJSSNPRXZ_XQFKIJFCFPX]UPY_QOIOIIKNPOLGEEHJQRQQVTUQRPKHHGHDIOZ\\V[aSPHLFEJNOHFBJJOGGELLSMMJRPPIIFDFPR[Zb[W[RQKMCHMWQLMQUOKABCNMRKJELNUOMIHLRMUTa\OWVURPKHHQNKJNSOKFLNPLPNIIMQURPPOQQNSUZZLPUWZXXSNSQROORMGFTWVQYWRLNRTUOUW\SLLSYWLKNRTVZVPQRQOLOJEJV^YQVSQOSUSTOSS[QOGPRURONRNQTXSVSWTPPJJJTXYSZVRNTUWVPOLYRPIPVUWTONEGIQTUPTWWPJKQTXSOPKIHRPRPLKFQNSORRS\^VQCBGPXTQW\XNKQTSRNNOPLKOOQPONGIKSZWUL