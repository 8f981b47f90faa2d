P5 40 40 255
POPPPONKNOUSQMMMKEEHMMJKPRMIMSRNHHNPRLKOMLKJLOPONOUSRKLKKHIMQOMOVTLCJSVQKLRTQKLQIMNMJKPSUVYUTMOLMKOSUSPOTROGOUZTQMONMKNSJNMPMORRUY]UPGIFORVSVSSNRQPLNRXWQJKOQQOTTTUTQMPRWVWQRNNINRXPTOPHMPTSVVYVTIJJNQPTXXYWUOMNRSRMPNMGLSXPRONJMPQPSPQKMHNMPPLOWWYTOIHKKKIGKQQLMTXQMLMLONPNQNOIKINMPQOORUTRKIIMNOLLMQPJJPTSLOMNJLMNNMKHKNPPRSOPSPLIFIMNKLJOLPKLKSSUNOKKHLLOLONNJNOSQTTTOMFEFMPOMPMTPRJKOUSVPQKJGKGNNXRQKPPRNPMOOMIGHONOKSORLKELOVOTUSMIJJGLMUONFIJMKKJILMONLNPPNQONLKFJNUNSRUNIGFHLPVSSMNKNKNKNQOSQRRRRPQMJKJIIINMQQROMHGHJIMPSOQNPNROLPOQRRPRPQMKHKNPOPSSOMOQRLJGHHLRWYXTRPVWVNNKPOPNQTSLJHORUTVURPMMPOOFKGIKRVWRPSYYSOONOKKLQTRMLMUVZWYTQRRPPORKQNLHMSRMGMV][SPPMKJJNRURPQVSSOTPOOSNLJQOROLIHMOKHKUYXSOMKJKKNMMQQVWWPNNLMOVRLJQSPPOLGKLLGHORWLGFIJKKNNLLKLOTPLLMONPMHJLPJMORNOMKJJRRTIGDGJMNQOMJLNSVROMQOOONJJJNJLPSRSSNMJQRUGHIGIMPRSSQONUXTOMTROKLKMMOLLOPTTSMMOUUTJLJILPRRSWTSQXZTOMRQPNNONMOPPMKLQVVTQSSRILLLJLRSTURROWZXQMPRQONSRRMONLHHPUXRQQPNKMPSQQRRNONSOSUVQNKNNOPSPMIMMNMKORVPLLPOQRTPOQVVOPNUQTQRQPMOOOMPPQKOLQPQRRTPMMNMOOPOQUVSKOMQMPPPPPNONONPOLKONQSTPOORONMKNQPPRXWTLPLQPSQLMORRPKJLMKKPTSQPQUSVPPNOHLPUWYQJDIJRQPLMQQQNOLNNLIKORQOMLRQOHLOTHKRWZUOJFKKURQJLNPPLOORNJMLQRTNJIPPKHOX\JGNPTPLHJNOUQSNPRQPKPRWUQQNPOTPJDGHCFLSWKGINOOLLMOORPQPNOKNMQTXXSOKJKOOHGFJEKLRRNHEJLSOMKKQRROQOSPUUROPSRNNLMMMGIIOJNKLJPMGMKSQRJGJLPLOLQRWYUPOOMPOPMKJEKLQMOMMLPPKMNWTPJHKLPNRPTTWTRLKKNTVTSOOGKLONNOPOPTORPTNONPNLOORPTRSQSMKJOSUQPIMGKHJIGJJNLLKKKMHJLRPQPPRSVRSPPJGJRVZRSJOJLIHFFJNOMMIIEGDIJQPRNNQSRQVYQHFIORYVVOMJKNIGDKNPOMFFEJMPNMPPPPUVSRUVMGGJOQWSWQPJKOLMJQTTPOIIHLPRPMOMNNRUSRRPMKMMRRXRTPPNMURSORVVMLNNLJMQPQNMLKPSTRPOORQPONRLNINONRQSOOTR