P5 40 40 255
GHIGIMPRSSQONUXTOMTROKLKMMOLLOPTTSMMOUUTJLJILPRRSWTSQXZTOMRQPNNONMOPPMKLQVVTQSSRILLLJLRSTURROWZXQMPRQONSRRMONLHHPUXRQQPNKMPSQQRRNONSOSUVQNKNNOPSPMIMMNMKORVPLLPOQRTPOQVVOPNUQTQRQPMOOOMPPQKOLQPQRRTPMMNMOOPOQUVSKOMQMPPPPPNONONPOLKONQSTPOORONMKNQPPRXWTLPLQPSQLMORRPKJLMKKPTSQPQUSVPPNOHLPUWYQJDIJRQPLMQQQNOLNNLIKORQOMLRQOHLOTHKRWZUOJFKKURQJLNPPLOORNJMLQRTNJIPPKHOX\JGNPTPLHJNOUQSNPRQPKPRWUQQNPOTPJDGHCFLSWKGINOOLLMOORPQPNOKNMQTXXSOKJKOOHGFJEKLRRNHEJLSOMKKQRROQOSPUUROPSRNNLMMMGIIOJNKLJPMGMKSQRJGJLPLOLQRWYUPOOMPOPMKJEKLQMOMMLPPKMNWTPJHKLPNRPTTWTRLKKNTVTSOOGKLONNOPOPTORPTNONPNLOORPTRSQSMKJOSUQPIMGKHJIGJJNLLKKKMHJLRPQPPRSVRSPPJGJRVZRSJOJLIHFFJNOMMIIEGDIJQPRNNQSRQVYQHFIORYVVOMJKNIGDKNPOMFFEJMPNMPPPPUVSRUVMGGJOQWSWQPJKOLMJQTTPOIIHLPRPMOMNNRUSRRPMKMMRRXRTPPNMURSORVVMLNNLJMQPQNMLKPSTRPOORQPONRLNINONRQSOOTROPTQNKLPMQNOKHKOQRSUVWSSSSTONLNSSURMNLRQQTVTPLLRQVPQKKKOLNNRPPPQRQTPPNPSSTTMKHKKSUUROOQXVVRSOKKMLNQSOLPSUQQNPTTWRVTRPKKLNORUSPPUSTSRMGILNOSSQNTUSNMORSPSOTQQMJJLJNUZWPLNNNPNJCLQVUVVVWYZTOJORRMNNQMNNONNHMS]]UNJJKNOJGIPSSPSUXWWUROQOLIKPPNNLOLMFJOWXSPKKLMRLPLQNNIKNTTTRUPQKOMMPOSTTTLMGJNUVUUSSRRUPRJKGJHKJMQTRQMICKOSTTWTPOIJIMQQPOUUWSROMNMNLKJHIKRUUSPLGMPUUSSPNMLMMORTPLNQWSSLOOOONMNLNLUVTQQMFGNVVSONNPONNLOPNMMNQMOJNNPTUUUQSOSPRRSMIFLRRMIOVUQLMHGOOQKKJMSQRPQSUXYXYUROLQPMIINRQOMSXVMIMNPQOROOHNQQOLQSXZ\XXRQLMNLIKLQUVTNRVTMHNQRSNRPOHPTWROPOSSTTWSSNMLLLJINUXZWXUSPORSTSQRRRNVVXSNMMRRQNSOVOOIKKLKMQVYURPTVTKJKNNPOMKQQUSOKKRQLMQPQNPONNJMLPSWUONSTSKHKLRQROOPPOQLIGNMNORPNONPLPOUUSTTRIJOPLIHNPQQSQPMOOPJHHPPMQRUOPPPKLNVWVTTSRSTSMPLORQQSTSMQRRKKMQPQWWVRTQQJOQZYSMORSSTWSPONNJJKOMMOSOLNTWTRSSQTVUQJLLUXUKKNUWXWT