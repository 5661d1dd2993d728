{"round":2,"moves":{"red":["straight","straight","straight","straight"],"blue":["left","ease","straight","straight"]},"penalties":[{"boat":"blue","rule":7,"rule_title":"Time to respond","second":6,"positions":{"red":{"x":1727,"y":4700},"blue":{"x":1983,"y":5005}},"reasoning":"At second 6 Red was at (17.27, 47.00) and Blue at (19.83, 50.05), 3.98 m apart. Blue has to keep clear under rule 4: they are overlapped on the same tack and she is to windward. Blue gained right of way at second 3, and had to leave Red until second 6 to respond, even though Red has it back. Blue broke rule 7."}],"seconds":[{"second":5,"boats":{"red":{"x":1488,"y":4700,"heading":"e","speed":239,"tack":"port","is_tacking":false,"is_in_zone":false,"is_in_shadow":false,"has_rounded":false,"penalty_seconds":0},"blue":{"x":1878,"y":5005,"heading":"e","speed":210,"tack":"port","is_tacking":false,"is_in_zone":false,"is_in_shadow":false,"has_rounded":false,"penalty_seconds":0}},"distance":495,"are_overlapped":false,"zone":null,"keep_clear":{"boat":"red","rule":5,"reasoning":"Red has to keep clear under rule 5: she is clear astern of Blue on the same tack.","time_to_respond_until":10}},{"second":6,"boats":{"red":{"x":1727,"y":4700,"heading":"e","speed":239,"tack":"port","is_tacking":false,"is_in_zone":false,"is_in_shadow":true,"has_rounded":false,"penalty_seconds":0},"blue":{"x":1983,"y":5005,"heading":"e","speed":105,"tack":"port","is_tacking":false,"is_in_zone":false,"is_in_shadow":false,"has_rounded":false,"penalty_seconds":12}},"distance":398,"are_overlapped":true,"zone":null,"keep_clear":{"boat":"blue","rule":4,"reasoning":"Blue has to keep clear under rule 4: they are overlapped on the same tack and she is to windward.","time_to_respond_until":null}},{"second":7,"boats":{"red":{"x":1936,"y":4700,"heading":"e","speed":209,"tack":"port","is_tacking":false,"is_in_zone":false,"is_in_shadow":true,"has_rounded":false,"penalty_seconds":0},"blue":{"x":2095,"y":5005,"heading":"e","speed":112,"tack":"port","is_tacking":false,"is_in_zone":false,"is_in_shadow":false,"has_rounded":false,"penalty_seconds":11}},"distance":343,"are_overlapped":true,"zone":null,"keep_clear":{"boat":"blue","rule":4,"reasoning":"Blue has to keep clear under rule 4: they are overlapped on the same tack and she is to windward.","time_to_respond_until":null}},{"second":8,"boats":{"red":{"x":2130,"y":4700,"heading":"e","speed":194,"tack":"port","is_tacking":false,"is_in_zone":false,"is_in_shadow":true,"has_rounded":false,"penalty_seconds":0},"blue":{"x":2211,"y":5005,"heading":"e","speed":116,"tack":"port","is_tacking":false,"is_in_zone":false,"is_in_shadow":false,"has_rounded":false,"penalty_seconds":10}},"distance":315,"are_overlapped":true,"zone":null,"keep_clear":{"boat":"blue","rule":4,"reasoning":"Blue has to keep clear under rule 4: they are overlapped on the same tack and she is to windward.","time_to_respond_until":null}}]}
{"round":2,"moves":{"red":["straight","straight","straight","straight"],"blue":["straight","right","straight","straight"]},"penalties":[{"boat":"red","rule":5,"rule_title":"On the same tack, not overlapped","second":7,"positions":{"red":{"x":-1360,"y":1152},"blue":{"x":-1551,"y":811}},"reasoning":"At second 7 Red was at (-13.60, 11.52) and Blue at (-15.51, 8.11), 3.90 m apart. Red has to keep clear under rule 5: she is clear astern of Blue on the same tack. She gave right of way away by her own turn at second 4, so she was owed no time. Red broke rule 5."}],"seconds":[{"second":5,"boats":{"red":{"x":-921,"y":1334,"heading":"wsw","speed":237,"tack":"starboard","is_tacking":false,"is_in_zone":false,"is_in_shadow":false,"has_rounded":false,"penalty_seconds":0},"blue":{"x":-1262,"y":1100,"heading":"ssw","speed":203,"tack":"starboard","is_tacking":false,"is_in_zone":false,"is_in_shadow":false,"has_rounded":false,"penalty_seconds":0}},"distance":413,"are_overlapped":false,"zone":null,"keep_clear":{"boat":"red","rule":5,"reasoning":"Red has to keep clear under rule 5: she is clear astern of Blue on the same tack.","time_to_respond_until":6}},{"second":6,"boats":{"red":{"x":-1140,"y":1243,"heading":"wsw","speed":238,"tack":"starboard","is_tacking":false,"is_in_zone":false,"is_in_shadow":false,"has_rounded":false,"penalty_seconds":0},"blue":{"x":-1414,"y":948,"heading":"sw","speed":216,"tack":"starboard","is_tacking":false,"is_in_zone":false,"is_in_shadow":true,"has_rounded":false,"penalty_seconds":0}},"distance":402,"are_overlapped":false,"zone":null,"keep_clear":{"boat":"red","rule":5,"reasoning":"Red has to keep clear under rule 5: she is clear astern of Blue on the same tack.","time_to_respond_until":6}},{"second":7,"boats":{"red":{"x":-1360,"y":1152,"heading":"wsw","speed":239,"tack":"starboard","is_tacking":false,"is_in_zone":false,"is_in_shadow":false,"has_rounded":false,"penalty_seconds":12},"blue":{"x":-1551,"y":811,"heading":"sw","speed":194,"tack":"starboard","is_tacking":false,"is_in_zone":false,"is_in_shadow":true,"has_rounded":false,"penalty_seconds":0}},"distance":390,"are_overlapped":false,"zone":null,"keep_clear":{"boat":"red","rule":5,"reasoning":"Red has to keep clear under rule 5: she is clear astern of Blue on the same tack.","time_to_respond_until":null}},{"second":8,"boats":{"red":{"x":-1525,"y":1084,"heading":"wsw","speed":179,"tack":"starboard","is_tacking":false,"is_in_zone":false,"is_in_shadow":false,"has_rounded":false,"penalty_seconds":11},"blue":{"x":-1680,"y":682,"heading":"sw","speed":183,"tack":"starboard","is_tacking":false,"is_in_zone":false,"is_in_shadow":true,"has_rounded":false,"penalty_seconds":0}},"distance":430,"are_overlapped":false,"zone":null,"keep_clear":{"boat":"red","rule":5,"reasoning":"Red has to keep clear under rule 5: she is clear astern of Blue on the same tack.","time_to_respond_until":null}}]}
{"round":2,"moves":{"red":["straight","straight","straight","straight"],"blue":["straight","straight","straight","straight"]},"penalties":[{"boat":"red","rule":4,"rule_title":"On the same tack, overlapped","second":6,"positions":{"red":{"x":-228,"y":-209},"blue":{"x":94,"y":-54}},"reasoning":"At second 6 Red was at (-2.28, -2.09) and Blue at (0.94, -0.54), 3.57 m apart. Red has to keep clear under rule 4: they are overlapped on the same tack and she is to windward. She gave right of way away by her own turn at second 4, so she was owed no time. Red broke rule 4."}],"seconds":[{"second":5,"boats":{"red":{"x":-228,"y":-27,"heading":"s","speed":185,"tack":"starboard","is_tacking":false,"is_in_zone":false,"is_in_shadow":false,"has_rounded":false,"penalty_seconds":0},"blue":{"x":170,"y":130,"heading":"ssw","speed":200,"tack":"starboard","is_tacking":false,"is_in_zone":false,"is_in_shadow":false,"has_rounded":false,"penalty_seconds":0}},"distance":427,"are_overlapped":true,"zone":null,"keep_clear":{"boat":"red","rule":4,"reasoning":"Red has to keep clear under rule 4: they are overlapped on the same tack and she is to windward.","time_to_respond_until":null}},{"second":6,"boats":{"red":{"x":-228,"y":-209,"heading":"s","speed":182,"tack":"starboard","is_tacking":false,"is_in_zone":false,"is_in_shadow":false,"has_rounded":false,"penalty_seconds":12},"blue":{"x":94,"y":-54,"heading":"ssw","speed":200,"tack":"starboard","is_tacking":false,"is_in_zone":false,"is_in_shadow":false,"has_rounded":false,"penalty_seconds":0}},"distance":357,"are_overlapped":true,"zone":null,"keep_clear":{"boat":"red","rule":4,"reasoning":"Red has to keep clear under rule 4: they are overlapped on the same tack and she is to windward.","time_to_respond_until":null}},{"second":7,"boats":{"red":{"x":-228,"y":-345,"heading":"s","speed":136,"tack":"starboard","is_tacking":false,"is_in_zone":false,"is_in_shadow":true,"has_rounded":false,"penalty_seconds":11},"blue":{"x":18,"y":-238,"heading":"ssw","speed":200,"tack":"starboard","is_tacking":false,"is_in_zone":false,"is_in_shadow":false,"has_rounded":false,"penalty_seconds":0}},"distance":268,"are_overlapped":true,"zone":null,"keep_clear":{"boat":"red","rule":4,"reasoning":"Red has to keep clear under rule 4: they are overlapped on the same tack and she is to windward.","time_to_respond_until":null}},{"second":8,"boats":{"red":{"x":-228,"y":-458,"heading":"s","speed":113,"tack":"starboard","is_tacking":false,"is_in_zone":false,"is_in_shadow":true,"has_rounded":false,"penalty_seconds":10},"blue":{"x":-58,"y":-422,"heading":"ssw","speed":200,"tack":"starboard","is_tacking":false,"is_in_zone":false,"is_in_shadow":false,"has_rounded":false,"penalty_seconds":0}},"distance":173,"are_overlapped":true,"zone":null,"keep_clear":{"boat":"red","rule":4,"reasoning":"Red has to keep clear under rule 4: they are overlapped on the same tack and she is to windward.","time_to_respond_until":null}}]}
{"round":4,"moves":{"red":["left","straight","hard_left","hard_left"],"blue":["left","ease","ease","ease"]},"penalties":[{"boat":"red","rule":4,"rule_title":"On the same tack, overlapped","second":16,"positions":{"red":{"x":-1122,"y":2802},"blue":{"x":-911,"y":2463}},"reasoning":"At second 16 Red was at (-11.22, 28.02) and Blue at (-9.11, 24.63), 3.99 m apart. Red has to keep clear under rule 4: they are overlapped on the same tack and she is to windward. She gave right of way away by her own turn at second 8, so she was owed no time. Red broke rule 4."}],"seconds":[{"second":13,"boats":{"red":{"x":-790,"y":2754,"heading":"nnw","speed":55,"tack":"starboard","is_tacking":true,"is_in_zone":false,"is_in_shadow":false,"has_rounded":false,"penalty_seconds":0},"blue":{"x":-819,"y":2463,"heading":"w","speed":107,"tack":"starboard","is_tacking":false,"is_in_zone":false,"is_in_shadow":true,"has_rounded":false,"penalty_seconds":8}},"distance":292,"are_overlapped":false,"zone":null,"keep_clear":{"boat":"red","rule":1,"reasoning":"Red has to keep clear under rule 1: she is tacking and Blue isn't.","time_to_respond_until":null}},{"second":14,"boats":{"red":{"x":-817,"y":2820,"heading":"nnw","speed":72,"tack":"starboard","is_tacking":true,"is_in_zone":false,"is_in_shadow":false,"has_rounded":false,"penalty_seconds":0},"blue":{"x":-872,"y":2463,"heading":"w","speed":53,"tack":"starboard","is_tacking":false,"is_in_zone":false,"is_in_shadow":true,"has_rounded":false,"penalty_seconds":7}},"distance":361,"are_overlapped":false,"zone":null,"keep_clear":{"boat":"red","rule":1,"reasoning":"Red has to keep clear under rule 1: she is tacking and Blue isn't.","time_to_respond_until":null}},{"second":15,"boats":{"red":{"x":-947,"y":2874,"heading":"wnw","speed":141,"tack":"starboard","is_tacking":false,"is_in_zone":false,"is_in_shadow":false,"has_rounded":false,"penalty_seconds":0},"blue":{"x":-898,"y":2463,"heading":"w","speed":26,"tack":"starboard","is_tacking":false,"is_in_zone":false,"is_in_shadow":true,"has_rounded":false,"penalty_seconds":6}},"distance":413,"are_overlapped":true,"zone":null,"keep_clear":{"boat":"red","rule":4,"reasoning":"Red has to keep clear under rule 4: they are overlapped on the same tack and she is to windward.","time_to_respond_until":null}},{"second":16,"boats":{"red":{"x":-1122,"y":2802,"heading":"wsw","speed":190,"tack":"starboard","is_tacking":false,"is_in_zone":false,"is_in_shadow":false,"has_rounded":false,"penalty_seconds":12},"blue":{"x":-911,"y":2463,"heading":"w","speed":13,"tack":"starboard","is_tacking":false,"is_in_zone":false,"is_in_shadow":true,"has_rounded":false,"penalty_seconds":5}},"distance":399,"are_overlapped":true,"zone":null,"keep_clear":{"boat":"red","rule":4,"reasoning":"Red has to keep clear under rule 4: they are overlapped on the same tack and she is to windward.","time_to_respond_until":18}}]}
{"round":4,"moves":{"red":["hard_right","right","ease","ease"],"blue":["straight","straight","hard_left","hard_right"]},"penalties":[{"boat":"blue","rule":4,"rule_title":"On the same tack, overlapped","second":16,"positions":{"red":{"x":998,"y":2599},"blue":{"x":1177,"y":2956}},"reasoning":"At second 16 Red was at (9.98, 25.99) and Blue at (11.77, 29.56), 3.99 m apart. Blue has to keep clear under rule 4: they are overlapped on the same tack and she is to windward. She has had to since second 7, and her time to respond ended at second 10. Blue broke rule 4."}],"seconds":[{"second":13,"boats":{"red":{"x":750,"y":2700,"heading":"e","speed":128,"tack":"port","is_tacking":false,"is_in_zone":false,"is_in_shadow":true,"has_rounded":false,"penalty_seconds":0},"blue":{"x":861,"y":3002,"heading":"ese","speed":115,"tack":"port","is_tacking":false,"is_in_zone":false,"is_in_shadow":false,"has_rounded":false,"penalty_seconds":11}},"distance":321,"are_overlapped":true,"zone":null,"keep_clear":{"boat":"blue","rule":4,"reasoning":"Blue has to keep clear under rule 4: they are overlapped on the same tack and she is to windward.","time_to_respond_until":null}},{"second":14,"boats":{"red":{"x":892,"y":2642,"heading":"ese","speed":154,"tack":"port","is_tacking":false,"is_in_zone":false,"is_in_shadow":true,"has_rounded":false,"penalty_seconds":0},"blue":{"x":969,"y":2958,"heading":"ese","speed":117,"tack":"port","is_tacking":false,"is_in_zone":false,"is_in_shadow":false,"has_rounded":false,"penalty_seconds":10}},"distance":325,"are_overlapped":true,"zone":null,"keep_clear":{"boat":"blue","rule":4,"reasoning":"Blue has to keep clear under rule 4: they are overlapped on the same tack and she is to windward.","time_to_respond_until":null}},{"second":15,"boats":{"red":{"x":963,"y":2613,"heading":"ese","speed":77,"tack":"port","is_tacking":false,"is_in_zone":false,"is_in_shadow":true,"has_rounded":false,"penalty_seconds":0},"blue":{"x":1071,"y":3000,"heading":"ene","speed":111,"tack":"port","is_tacking":false,"is_in_zone":false,"is_in_shadow":false,"has_rounded":false,"penalty_seconds":9}},"distance":401,"are_overlapped":true,"zone":null,"keep_clear":{"boat":"blue","rule":4,"reasoning":"Blue has to keep clear under rule 4: they are overlapped on the same tack and she is to windward.","time_to_respond_until":null}},{"second":16,"boats":{"red":{"x":998,"y":2599,"heading":"ese","speed":38,"tack":"port","is_tacking":false,"is_in_zone":false,"is_in_shadow":true,"has_rounded":false,"penalty_seconds":0},"blue":{"x":1177,"y":2956,"heading":"ese","speed":115,"tack":"port","is_tacking":false,"is_in_zone":false,"is_in_shadow":false,"has_rounded":false,"penalty_seconds":20}},"distance":399,"are_overlapped":true,"zone":null,"keep_clear":{"boat":"blue","rule":4,"reasoning":"Blue has to keep clear under rule 4: they are overlapped on the same tack and she is to windward.","time_to_respond_until":18}}]}
