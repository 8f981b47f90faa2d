P5 40 40 255
QW\SPR]VRMLFMONEELNQUWXRUMMHTOMKQUWVQKNLJNUKHITROKHDLTVTKJGMQNPMSNNINIHJPRNNROSN>FLPIKIOPURNQWYYPLGLNHGIQQUTRLNTOHBKPIJEDFGOFICKMPNOQX]\VHEHPPQSQPKVVVQRLKBGJKPKEKMVNPKPNTPSMRTUUMGGQYZWPPNWRNIMJQORNMMLILOURMMNRQOSRYSXVULKS\YUKMIRQPGJJTRRQTVOLU[`^RNKSVPPKUNSMQOOXVWTPSTVPKHLLUSWTRQHPWXYZSOKRUNMIRPULHLPZPTSROMTWVSNMQNTVYUIVXVWZUPLPXMK@NNRHBFIYMVT[WSRSSWQPRRXUYRIQUPUVURRY[SOIKLQOHKKUMVPXSPMKOPIIMPXX_UMSYU]ZVUVXTPSUQIEKMQNSQVVZYVTNOMLJKJPSZUOKVY\ZZZTPJOUZPGBHIPSVYWYWYUQLIEHHIGISZYQGR[YUVZRKCGLTUPKMKOQPVRYUWVTPHKTUQKLVZXO@GQRVTVNMLKJNSSOQQUSOVT\WXXOKEKQQVWUXUSLIQRTOKOMNHFIMQVQZV]WQNNSPQVSNKSVV[ZUOOOMMRQRPQNPPRPSQKHDSX^\SUOTKQORJSQTR[XKFELJQSWWTSTVSOQURKIJQV[^ZYNOJQKQJRMQRXVKGIRPNQVSSXZZRPTURIFEJVXZW\RVRTKNOSOORRRFHIVSOMPMSSXVQOPSUOPIJNRXVZOPNPMMTSWTYQTHKIXYMRRJKOSNPPVRVJPJSSUWRRJMQPLJST[TZNPGNLTUJFJJNLGJTXTORLUT\TNUPMFHOMJFGMVVZMMFPLPOGDGMMLEKTUPKMGQS[UTTTJKKUSNKLMRLOGGENNPLKCIRSQHQTTNMLKPPQINLMDHJQRTRPNPOMFCAGJMJLJPVYWRVSSSTMFHGJKTMLGORORPWTRLKKFDDEGJLSTWZ]\\WPQRWJIKKJHPKHHMSMOMSOOLRRNIIFKKSTVRVUTSRKPIPDEFHHJMHEJMSIGCMPUUWXPKJJNQYPQMSSVTUOPFLGLOOOJKJHKDICFFPSPRRURORPSTUGILUTWSSMLJIKIMKPQPLFKFJBBAJORVQVNRTZUOIGKSVY[YUOMIJOMPLRROLGLGJDEENNLOMOENY`VOLQTXXXWWRLKGHLILFKLLGCMOSKHEGJKSQTIRXbXOHWYWSVQPMKRGPQSPEFHIDAJOQLMPQOJOLJBISWWTVVTOKOOPLFMGRPPOHNMQKHILKMTUMHJQLHEHLLMILQNHGLKGD?IITNMKGJKSRLDCFKTRMINXSJBELLNLVUPIJNSLE=@CNMIEEOLTTVIFIKOMJGLVYUNJIIKKSRRJRSYQLEGHRPKECHCGJSOPRNLLQMOXaaZSPPVTYNUNVWb_[RROUUQHFIFGJWUYUSPSUOMSX[XTVSVQSERNXUZY\VZXYTQKHCDDIRRTRUZZVSQ\[XTTXWSKNBLHUQUTWTTUVXYQKFNNQSQOQRUOIJKSQNQPTRRKPIKFNLKKJOLQQX\SNGOMLONKJJPLIGMTZTQJHILNRKKGKMPQOPKOWZ[QRKNNLMJOMNMJJDON[USFDDOOU