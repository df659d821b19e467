{"number":1,"grammar":{"order":"other_doer_verb","goods_at":0,"number_leads":true,"color_leads":true,"has_plural":false,"marks_other":true,"verb_agrees":true,"color_agrees":false,"moon_nouns":["ship","coin","shell"]},"lexicon":{"spellings":[[{"ending":"negative"},"-xo"],[{"ending":"plural"},"-ya"],[{"ending":"other"},"-cha"],[{"ending":{"doer":"speaker"}},"-po"],[{"stem":{"person":"speaker"}},"pel"],[{"ending":{"doer":"hearer"}},"-oy"],[{"stem":{"person":"hearer"}},"chun"],[{"ending":{"doer":"cat"}},"-mo"],[{"stem":{"person":"cat"}},"lul"],[{"ending":{"class":"sun"}},"-pa"],[{"ending":{"class":"moon"}},"-pi"],[{"stem":{"verb":"give"}},"xip"],[{"stem":{"verb":"collect"}},"yulo"],[{"stem":{"verb":"show"}},"liso"],[{"stem":{"verb":"cook"}},"muxi"],[{"stem":{"verb":"lodge"}},"yiko"],[{"stem":{"verb":"ferry"}},"yapu"],[{"stem":{"noun":"shell"}},"mire"],[{"stem":{"noun":"fish"}},"poyu"],[{"stem":{"noun":"egg"}},"rora"],[{"stem":{"noun":"lamp"}},"chexo"],[{"stem":{"noun":"coin"}},"kel"],[{"stem":{"noun":"bed"}},"chosi"],[{"stem":{"noun":"ship"}},"lope"],[{"stem":{"color":"red"}},"kun"],[{"stem":{"color":"green"}},"chak"],[{"stem":{"color":"blue"}},"pika"],[{"stem":{"number":2}},"suk"],[{"stem":{"number":3}},"tata"],[{"stem":{"number":4}},"rala"]]},"town":{"scenes":[{"place":"beach","visitor":"soldier","speaker":"local","meaning":{"naming":{"noun":"shell","count":1}}},{"place":"beach","visitor":"priest","speaker":"local","meaning":{"naming":{"noun":"shell","count":1,"color":"green"}}},{"place":"beach","visitor":"widow","speaker":"local","meaning":{"naming":{"noun":"shell","count":3}}},{"place":"beach","visitor":"sailor","speaker":"local","meaning":{"naming":{"noun":"shell","count":2,"color":"red"}}},{"place":"beach","visitor":"sailor","speaker":"visitor","meaning":{"deed":{"doer":"hearer","verb":"give","other":"speaker","goods":{"noun":"shell","count":2},"is_negated":false}}},{"place":"beach","visitor":"priest","speaker":"local","meaning":{"deed":{"doer":"speaker","verb":"give","other":"cat","goods":{"noun":"shell","count":1},"is_negated":false}}},{"place":"beach","visitor":"sailor","speaker":"visitor","meaning":{"deed":{"doer":"hearer","verb":"show","other":"cat","goods":{"noun":"shell","count":2,"color":"green"},"is_negated":false}}},{"place":"fish_stall","visitor":"porter","speaker":"local","meaning":{"naming":{"noun":"fish","count":2,"color":"green"}}},{"place":"fish_stall","visitor":"soldier","speaker":"local","meaning":{"deed":{"doer":"speaker","verb":"give","other":"hearer","goods":{"noun":"fish","count":1,"color":"red"},"is_negated":false}}},{"place":"fish_stall","visitor":"porter","speaker":"visitor","meaning":{"deed":{"doer":"speaker","verb":"give","other":"hearer","goods":{"noun":"shell","count":1,"color":"green"},"is_negated":false}}},{"place":"fish_stall","visitor":"porter","speaker":"local","meaning":{"deed":{"doer":"speaker","verb":"collect","other":"hearer","goods":{"noun":"coin","count":1},"is_negated":true}}},{"place":"fish_stall","visitor":"poet","speaker":"local","meaning":{"deed":{"doer":"cat","verb":"collect","other":"speaker","goods":{"noun":"fish","count":4},"is_negated":false}}},{"place":"fish_stall","visitor":"poet","speaker":"visitor","meaning":{"deed":{"doer":"hearer","verb":"give","other":"speaker","goods":{"noun":"fish","count":1,"color":"green"},"is_negated":false}}},{"place":"cookshop","visitor":"priest","speaker":"local","meaning":{"naming":{"noun":"egg","count":3,"color":"green"}}},{"place":"cookshop","visitor":"sailor","speaker":"local","meaning":{"deed":{"doer":"speaker","verb":"collect","other":"hearer","goods":{"noun":"fish","count":3,"color":"green"},"is_negated":false}}},{"place":"cookshop","visitor":"poet","speaker":"local","meaning":{"deed":{"doer":"speaker","verb":"cook","other":"hearer","goods":{"noun":"egg","count":3,"color":"green"},"is_negated":false}}},{"place":"cookshop","visitor":"porter","speaker":"visitor","meaning":{"deed":{"doer":"hearer","verb":"cook","other":"cat","goods":{"noun":"fish","count":3},"is_negated":false}}},{"place":"cookshop","visitor":"priest","speaker":"local","meaning":{"deed":{"doer":"speaker","verb":"cook","other":"cat","goods":{"noun":"egg","count":4,"color":"blue"},"is_negated":true}}},{"place":"lamp_shop","visitor":"priest","speaker":"local","meaning":{"naming":{"noun":"lamp","count":3,"color":"blue"}}},{"place":"lamp_shop","visitor":"priest","speaker":"visitor","meaning":{"deed":{"doer":"hearer","verb":"show","other":"speaker","goods":{"noun":"lamp","count":4,"color":"red"},"is_negated":false}}},{"place":"lamp_shop","visitor":"widow","speaker":"local","meaning":{"deed":{"doer":"speaker","verb":"give","other":"hearer","goods":{"noun":"lamp","count":3},"is_negated":true}}},{"place":"lamp_shop","visitor":"soldier","speaker":"local","meaning":{"deed":{"doer":"speaker","verb":"give","other":"cat","goods":{"noun":"fish","count":1,"color":"red"},"is_negated":false}}},{"place":"lamp_shop","visitor":"priest","speaker":"visitor","meaning":{"deed":{"doer":"cat","verb":"show","other":"hearer","goods":{"noun":"shell","count":2,"color":"red"},"is_negated":false}}},{"place":"inn","visitor":"widow","speaker":"local","meaning":{"naming":{"noun":"bed","count":2,"color":"green"}}},{"place":"inn","visitor":"poet","speaker":"visitor","meaning":{"deed":{"doer":"speaker","verb":"give","other":"hearer","goods":{"noun":"lamp","count":1},"is_negated":false}}},{"place":"inn","visitor":"poet","speaker":"local","meaning":{"deed":{"doer":"speaker","verb":"lodge","other":"hearer","goods":{"noun":"bed","count":1,"color":"green"},"is_negated":false}}},{"place":"inn","visitor":"sailor","speaker":"visitor","meaning":{"deed":{"doer":"speaker","verb":"lodge","other":"cat","goods":{"noun":"bed","count":1,"color":"green"},"is_negated":false}}},{"place":"inn","visitor":"soldier","speaker":"local","meaning":{"deed":{"doer":"speaker","verb":"lodge","other":"cat","goods":{"noun":"bed","count":1,"color":"red"},"is_negated":true}}},{"place":"bank","visitor":"soldier","speaker":"local","meaning":{"naming":{"noun":"coin","count":2,"color":"red"}}},{"place":"bank","visitor":"widow","speaker":"visitor","meaning":{"deed":{"doer":"speaker","verb":"show","other":"hearer","goods":{"noun":"egg","count":3,"color":"blue"},"is_negated":false}}},{"place":"bank","visitor":"widow","speaker":"visitor","meaning":{"deed":{"doer":"speaker","verb":"collect","other":"hearer","goods":{"noun":"coin","count":1},"is_negated":false}}},{"place":"bank","visitor":"porter","speaker":"local","meaning":{"deed":{"doer":"cat","verb":"collect","other":"hearer","goods":{"noun":"coin","count":4,"color":"red"},"is_negated":false}}},{"place":"bank","visitor":"priest","speaker":"visitor","meaning":{"deed":{"doer":"cat","verb":"give","other":"speaker","goods":{"noun":"coin","count":2},"is_negated":true}}},{"place":"pier","visitor":"porter","speaker":"local","meaning":{"naming":{"noun":"ship","count":4,"color":"red"}}},{"place":"pier","visitor":"poet","speaker":"visitor","meaning":{"deed":{"doer":"hearer","verb":"collect","other":"speaker","goods":{"noun":"coin","count":4,"color":"green"},"is_negated":false}}},{"place":"pier","visitor":"poet","speaker":"local","meaning":{"deed":{"doer":"speaker","verb":"ferry","other":"hearer","goods":{"noun":"ship","count":1,"color":"red"},"is_negated":false}}},{"place":"pier","visitor":"porter","speaker":"local","meaning":{"deed":{"doer":"speaker","verb":"ferry","other":"hearer","goods":{"noun":"ship","count":1,"color":"green"},"is_negated":true}}},{"place":"pier","visitor":"porter","speaker":"local","meaning":{"deed":{"doer":"speaker","verb":"ferry","other":"cat","goods":{"noun":"ship","count":1,"color":"red"},"is_negated":false}}}],"errands":[{"place":"fish_stall","deed":{"doer":"hearer","verb":"give","other":"speaker","goods":{"noun":"shell","count":3,"color":"blue"},"is_negated":false}},{"place":"cookshop","deed":{"doer":"hearer","verb":"give","other":"speaker","goods":{"noun":"fish","count":4,"color":"red"},"is_negated":false}},{"place":"lamp_shop","deed":{"doer":"hearer","verb":"give","other":"cat","goods":{"noun":"fish","count":3,"color":"green"},"is_negated":false}},{"place":"inn","deed":{"doer":"hearer","verb":"give","other":"speaker","goods":{"noun":"lamp","count":3,"color":"green"},"is_negated":false}},{"place":"inn","deed":{"doer":"hearer","verb":"lodge","other":"cat","goods":{"noun":"bed","count":1,"color":"blue"},"is_negated":true}},{"place":"bank","deed":{"doer":"hearer","verb":"show","other":"speaker","goods":{"noun":"egg","count":2,"color":"blue"},"is_negated":false}},{"place":"pier","deed":{"doer":"speaker","verb":"collect","other":"hearer","goods":{"noun":"coin","count":3,"color":"blue"},"is_negated":false}}],"home":"red"},"progress":{"need":"supper","errands":[{"place":"cookshop","deed":{"doer":"hearer","verb":"give","other":"speaker","goods":{"noun":"fish","count":4,"color":"red"},"is_negated":false}},{"place":"lamp_shop","deed":{"doer":"hearer","verb":"give","other":"cat","goods":{"noun":"fish","count":3,"color":"green"},"is_negated":false}},{"place":"inn","deed":{"doer":"hearer","verb":"give","other":"speaker","goods":{"noun":"lamp","count":3,"color":"green"},"is_negated":false}},{"place":"inn","deed":{"doer":"hearer","verb":"lodge","other":"cat","goods":{"noun":"bed","count":1,"color":"blue"},"is_negated":true}},{"place":"bank","deed":{"doer":"hearer","verb":"show","other":"speaker","goods":{"noun":"egg","count":2,"color":"blue"},"is_negated":false}},{"place":"pier","deed":{"doer":"speaker","verb":"collect","other":"hearer","goods":{"noun":"coin","count":3,"color":"blue"},"is_negated":false}}],"bag":[[{"noun":"coin"},1],[{"noun":"shell","color":"blue"},0]],"cat_has_berth":false,"home":"red"},"place":"fish_stall","next_turns":[["beach",7],["fish_stall",0]],"journal":[{"overheard":{"place":"beach","visitor":"soldier","speaker":"local","meaning":{"naming":{"noun":"shell","count":1}}}},{"overheard":{"place":"beach","visitor":"priest","speaker":"local","meaning":{"naming":{"noun":"shell","count":1,"color":"green"}}}},{"overheard":{"place":"beach","visitor":"widow","speaker":"local","meaning":{"naming":{"noun":"shell","count":3}}}},{"overheard":{"place":"beach","visitor":"sailor","speaker":"local","meaning":{"naming":{"noun":"shell","count":2,"color":"red"}}}},{"overheard":{"place":"beach","visitor":"sailor","speaker":"visitor","meaning":{"deed":{"doer":"hearer","verb":"give","other":"speaker","goods":{"noun":"shell","count":2},"is_negated":false}}}},{"overheard":{"place":"beach","visitor":"priest","speaker":"local","meaning":{"deed":{"doer":"speaker","verb":"give","other":"cat","goods":{"noun":"shell","count":1},"is_negated":false}}}},{"overheard":{"place":"beach","visitor":"sailor","speaker":"visitor","meaning":{"deed":{"doer":"hearer","verb":"show","other":"cat","goods":{"noun":"shell","count":2,"color":"green"},"is_negated":false}}}},{"overheard":{"place":"fish_stall","visitor":"porter","speaker":"local","meaning":{"naming":{"noun":"fish","count":2,"color":"green"}}}},{"overheard":{"place":"fish_stall","visitor":"soldier","speaker":"local","meaning":{"deed":{"doer":"speaker","verb":"give","other":"hearer","goods":{"noun":"fish","count":1,"color":"red"},"is_negated":false}}}},{"overheard":{"place":"fish_stall","visitor":"porter","speaker":"visitor","meaning":{"deed":{"doer":"speaker","verb":"give","other":"hearer","goods":{"noun":"shell","count":1,"color":"green"},"is_negated":false}}}},{"overheard":{"place":"fish_stall","visitor":"porter","speaker":"local","meaning":{"deed":{"doer":"speaker","verb":"collect","other":"hearer","goods":{"noun":"coin","count":1},"is_negated":true}}}},{"overheard":{"place":"fish_stall","visitor":"poet","speaker":"local","meaning":{"deed":{"doer":"cat","verb":"collect","other":"speaker","goods":{"noun":"fish","count":4},"is_negated":false}}}},{"overheard":{"place":"fish_stall","visitor":"poet","speaker":"visitor","meaning":{"deed":{"doer":"hearer","verb":"give","other":"speaker","goods":{"noun":"fish","count":1,"color":"green"},"is_negated":false}}}},{"tried":{"place":"fish_stall","words":[{"stem":{"number":3},"endings":[]},{"stem":{"color":"blue"},"endings":[]},{"stem":{"noun":"shell"},"endings":[]},{"stem":{"person":"hearer"},"endings":["other"]},{"stem":{"person":"speaker"},"endings":[]},{"stem":{"verb":"give"},"endings":[{"doer":"speaker"}]}],"reaction":{"acted":[{"doer":"speaker","verb":"give","other":"hearer","goods":{"noun":"shell","count":3,"color":"blue"},"is_negated":false},{"refused":"you_lack"}]}}},{"tried":{"place":"beach","words":[{"stem":{"number":3},"endings":[]},{"stem":{"color":"blue"},"endings":[]},{"stem":{"noun":"shell"},"endings":[]},{"stem":{"person":"speaker"},"endings":["other"]},{"stem":{"person":"hearer"},"endings":[]},{"stem":{"verb":"give"},"endings":[{"doer":"hearer"}]}],"reaction":{"acted":[{"doer":"hearer","verb":"give","other":"speaker","goods":{"noun":"shell","count":3,"color":"blue"},"is_negated":false},"done"]}}},{"tried":{"place":"beach","words":[{"stem":{"number":3},"endings":[]},{"stem":{"color":"blue"},"endings":[]},{"stem":{"noun":"shell"},"endings":[]}],"reaction":{"named":{"noun":"shell","count":3,"color":"blue"}}}},{"tried":{"place":"beach","words":[{"stem":{"verb":"give"},"endings":[]},{"stem":{"noun":"fish"},"endings":[]}],"reaction":{"confused":{"jumbled":{"noun":"fish","count":1}}}}},{"asked":{"place":"fish_stall","deed":{"doer":"hearer","verb":"give","other":"speaker","goods":{"noun":"shell","count":3,"color":"blue"},"is_negated":false}}},{"tried":{"place":"fish_stall","words":[{"stem":{"number":3},"endings":[]},{"stem":{"color":"blue"},"endings":[]},{"stem":{"noun":"shell"},"endings":[]},{"stem":{"person":"hearer"},"endings":["other"]},{"stem":{"person":"speaker"},"endings":[]},{"stem":{"verb":"give"},"endings":[{"doer":"speaker"}]}],"reaction":{"acted":[{"doer":"speaker","verb":"give","other":"hearer","goods":{"noun":"shell","count":3,"color":"blue"},"is_negated":false},"errand_done"]}}}],"met":[{"stem":{"noun":"shell"}},{"stem":{"color":"green"}},{"stem":{"number":3}},{"stem":{"number":2}},{"stem":{"color":"red"}},{"stem":{"person":"speaker"}},{"ending":"other"},{"stem":{"person":"hearer"}},{"stem":{"verb":"give"}},{"ending":{"doer":"hearer"}},{"stem":{"person":"cat"}},{"ending":{"doer":"speaker"}},{"stem":{"verb":"show"}},{"stem":{"noun":"fish"}},{"stem":{"noun":"coin"}},{"stem":{"verb":"collect"}},{"ending":"negative"},{"stem":{"number":4}},{"ending":{"doer":"cat"}},{"stem":{"color":"blue"}}],"guesses":[[{"stem":{"noun":"shell"}},"clam"]],"notes":"verb \"last\"?\né"}
