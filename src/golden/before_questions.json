{"number":77,"grammar":{"order":"verb_doer_other","goods_at":0,"number_leads":true,"color_leads":false,"has_plural":false,"marks_other":true,"verb_agrees":true,"color_agrees":true,"moon_nouns":["lamp","shell","ship"]},"lexicon":{"spellings":[[{"ending":"negative"},"-la"],[{"ending":"plural"},"-ma"],[{"ending":"other"},"-ik"],[{"ending":{"doer":"speaker"}},"-al"],[{"stem":{"person":"speaker"}},"puo"],[{"ending":{"doer":"hearer"}},"-wu"],[{"stem":{"person":"hearer"}},"wai"],[{"ending":{"doer":"cat"}},"-ip"],[{"stem":{"person":"cat"}},"wiu"],[{"ending":{"class":"sun"}},"-le"],[{"ending":{"class":"moon"}},"-lu"],[{"stem":{"verb":"give"}},"mei"],[{"stem":{"verb":"collect"}},"hika"],[{"stem":{"verb":"show"}},"lawi"],[{"stem":{"verb":"cook"}},"piho"],[{"stem":{"verb":"lodge"}},"pole"],[{"stem":{"verb":"ferry"}},"have"],[{"stem":{"noun":"shell"}},"loo"],[{"stem":{"noun":"fish"}},"lewa"],[{"stem":{"noun":"egg"}},"mii"],[{"stem":{"noun":"lamp"}},"vuhe"],[{"stem":{"noun":"coin"}},"voa"],[{"stem":{"noun":"bed"}},"lua"],[{"stem":{"noun":"ship"}},"nohi"],[{"stem":{"color":"red"}},"helu"],[{"stem":{"color":"green"}},"mua"],[{"stem":{"color":"blue"}},"monu"],[{"stem":{"number":2}},"vape"],[{"stem":{"number":3}},"vili"],[{"stem":{"number":4}},"wuhu"]]},"town":{"scenes":[{"place":"beach","visitor":"widow","speaker":"local","meaning":{"naming":{"noun":"shell","count":1}}},{"place":"beach","visitor":"sailor","speaker":"local","meaning":{"naming":{"noun":"shell","count":1,"color":"red"}}},{"place":"beach","visitor":"priest","speaker":"local","meaning":{"naming":{"noun":"shell","count":2}}},{"place":"beach","visitor":"poet","speaker":"local","meaning":{"naming":{"noun":"shell","count":3,"color":"green"}}},{"place":"beach","visitor":"priest","speaker":"visitor","meaning":{"deed":{"doer":"hearer","verb":"give","other":"speaker","goods":{"noun":"shell","count":4,"color":"blue"},"is_negated":false}}},{"place":"beach","visitor":"widow","speaker":"local","meaning":{"deed":{"doer":"speaker","verb":"give","other":"cat","goods":{"noun":"shell","count":4},"is_negated":false}}},{"place":"beach","visitor":"porter","speaker":"visitor","meaning":{"deed":{"doer":"hearer","verb":"show","other":"cat","goods":{"noun":"shell","count":2,"color":"blue"},"is_negated":false}}},{"place":"fish_stall","visitor":"poet","speaker":"local","meaning":{"naming":{"noun":"fish","count":3,"color":"blue"}}},{"place":"fish_stall","visitor":"poet","speaker":"local","meaning":{"deed":{"doer":"speaker","verb":"give","other":"hearer","goods":{"noun":"fish","count":3},"is_negated":false}}},{"place":"fish_stall","visitor":"soldier","speaker":"visitor","meaning":{"deed":{"doer":"speaker","verb":"give","other":"hearer","goods":{"noun":"shell","count":2,"color":"blue"},"is_negated":false}}},{"place":"fish_stall","visitor":"soldier","speaker":"local","meaning":{"deed":{"doer":"speaker","verb":"collect","other":"hearer","goods":{"noun":"coin","count":2,"color":"blue"},"is_negated":true}}},{"place":"fish_stall","visitor":"porter","speaker":"local","meaning":{"deed":{"doer":"cat","verb":"collect","other":"speaker","goods":{"noun":"fish","count":1,"color":"blue"},"is_negated":false}}},{"place":"fish_stall","visitor":"soldier","speaker":"visitor","meaning":{"deed":{"doer":"hearer","verb":"give","other":"speaker","goods":{"noun":"fish","count":2,"color":"blue"},"is_negated":false}}},{"place":"cookshop","visitor":"priest","speaker":"local","meaning":{"naming":{"noun":"egg","count":3,"color":"red"}}},{"place":"cookshop","visitor":"widow","speaker":"local","meaning":{"deed":{"doer":"speaker","verb":"collect","other":"hearer","goods":{"noun":"fish","count":4,"color":"red"},"is_negated":false}}},{"place":"cookshop","visitor":"poet","speaker":"local","meaning":{"deed":{"doer":"speaker","verb":"cook","other":"hearer","goods":{"noun":"egg","count":1,"color":"blue"},"is_negated":false}}},{"place":"cookshop","visitor":"priest","speaker":"visitor","meaning":{"deed":{"doer":"hearer","verb":"cook","other":"cat","goods":{"noun":"fish","count":1,"color":"red"},"is_negated":false}}},{"place":"cookshop","visitor":"widow","speaker":"local","meaning":{"deed":{"doer":"speaker","verb":"cook","other":"cat","goods":{"noun":"egg","count":1},"is_negated":true}}},{"place":"lamp_shop","visitor":"sailor","speaker":"local","meaning":{"naming":{"noun":"lamp","count":2,"color":"blue"}}},{"place":"lamp_shop","visitor":"widow","speaker":"visitor","meaning":{"deed":{"doer":"hearer","verb":"show","other":"speaker","goods":{"noun":"lamp","count":4},"is_negated":false}}},{"place":"lamp_shop","visitor":"priest","speaker":"local","meaning":{"deed":{"doer":"speaker","verb":"give","other":"hearer","goods":{"noun":"lamp","count":3,"color":"green"},"is_negated":true}}},{"place":"lamp_shop","visitor":"widow","speaker":"local","meaning":{"deed":{"doer":"speaker","verb":"give","other":"cat","goods":{"noun":"fish","count":1},"is_negated":false}}},{"place":"lamp_shop","visitor":"widow","speaker":"visitor","meaning":{"deed":{"doer":"cat","verb":"show","other":"hearer","goods":{"noun":"shell","count":4,"color":"green"},"is_negated":false}}},{"place":"inn","visitor":"poet","speaker":"local","meaning":{"naming":{"noun":"bed","count":3,"color":"red"}}},{"place":"inn","visitor":"sailor","speaker":"visitor","meaning":{"deed":{"doer":"speaker","verb":"give","other":"hearer","goods":{"noun":"lamp","count":2,"color":"red"},"is_negated":false}}},{"place":"inn","visitor":"soldier","speaker":"local","meaning":{"deed":{"doer":"speaker","verb":"lodge","other":"hearer","goods":{"noun":"bed","count":1,"color":"blue"},"is_negated":false}}},{"place":"inn","visitor":"priest","speaker":"visitor","meaning":{"deed":{"doer":"speaker","verb":"lodge","other":"cat","goods":{"noun":"bed","count":1,"color":"green"},"is_negated":false}}},{"place":"inn","visitor":"soldier","speaker":"local","meaning":{"deed":{"doer":"speaker","verb":"lodge","other":"cat","goods":{"noun":"bed","count":1,"color":"green"},"is_negated":true}}},{"place":"bank","visitor":"porter","speaker":"local","meaning":{"naming":{"noun":"coin","count":3,"color":"red"}}},{"place":"bank","visitor":"soldier","speaker":"visitor","meaning":{"deed":{"doer":"speaker","verb":"show","other":"hearer","goods":{"noun":"egg","count":1,"color":"red"},"is_negated":false}}},{"place":"bank","visitor":"priest","speaker":"visitor","meaning":{"deed":{"doer":"speaker","verb":"collect","other":"hearer","goods":{"noun":"coin","count":1},"is_negated":false}}},{"place":"bank","visitor":"widow","speaker":"local","meaning":{"deed":{"doer":"cat","verb":"collect","other":"hearer","goods":{"noun":"coin","count":1},"is_negated":false}}},{"place":"bank","visitor":"priest","speaker":"visitor","meaning":{"deed":{"doer":"cat","verb":"give","other":"speaker","goods":{"noun":"coin","count":1},"is_negated":true}}},{"place":"pier","visitor":"poet","speaker":"local","meaning":{"naming":{"noun":"ship","count":4,"color":"red"}}},{"place":"pier","visitor":"widow","speaker":"visitor","meaning":{"deed":{"doer":"hearer","verb":"collect","other":"speaker","goods":{"noun":"coin","count":1,"color":"red"},"is_negated":false}}},{"place":"pier","visitor":"soldier","speaker":"local","meaning":{"deed":{"doer":"speaker","verb":"ferry","other":"hearer","goods":{"noun":"ship","count":1,"color":"green"},"is_negated":false}}},{"place":"pier","visitor":"widow","speaker":"local","meaning":{"deed":{"doer":"speaker","verb":"ferry","other":"hearer","goods":{"noun":"ship","count":1,"color":"blue"},"is_negated":true}}},{"place":"pier","visitor":"sailor","speaker":"local","meaning":{"deed":{"doer":"speaker","verb":"ferry","other":"cat","goods":{"noun":"ship","count":1,"color":"red"},"is_negated":false}}}],"errands":[{"place":"fish_stall","deed":{"doer":"hearer","verb":"give","other":"speaker","goods":{"noun":"shell","count":4,"color":"green"},"is_negated":false}},{"place":"cookshop","deed":{"doer":"hearer","verb":"give","other":"speaker","goods":{"noun":"fish","count":3,"color":"blue"},"is_negated":false}},{"place":"lamp_shop","deed":{"doer":"hearer","verb":"give","other":"cat","goods":{"noun":"fish","count":4,"color":"blue"},"is_negated":false}},{"place":"inn","deed":{"doer":"hearer","verb":"give","other":"speaker","goods":{"noun":"lamp","count":4,"color":"red"},"is_negated":false}},{"place":"inn","deed":{"doer":"hearer","verb":"lodge","other":"cat","goods":{"noun":"bed","count":1,"color":"blue"},"is_negated":true}},{"place":"bank","deed":{"doer":"hearer","verb":"show","other":"speaker","goods":{"noun":"egg","count":2,"color":"green"},"is_negated":false}},{"place":"pier","deed":{"doer":"speaker","verb":"collect","other":"hearer","goods":{"noun":"coin","count":3,"color":"red"},"is_negated":false}}],"home":"green"},"progress":{"need":"supper","errands":[{"place":"fish_stall","deed":{"doer":"hearer","verb":"give","other":"speaker","goods":{"noun":"shell","count":4,"color":"green"},"is_negated":false}},{"place":"cookshop","deed":{"doer":"hearer","verb":"give","other":"speaker","goods":{"noun":"fish","count":3,"color":"blue"},"is_negated":false}},{"place":"lamp_shop","deed":{"doer":"hearer","verb":"give","other":"cat","goods":{"noun":"fish","count":4,"color":"blue"},"is_negated":false}},{"place":"inn","deed":{"doer":"hearer","verb":"give","other":"speaker","goods":{"noun":"lamp","count":4,"color":"red"},"is_negated":false}},{"place":"inn","deed":{"doer":"hearer","verb":"lodge","other":"cat","goods":{"noun":"bed","count":1,"color":"blue"},"is_negated":true}},{"place":"bank","deed":{"doer":"hearer","verb":"show","other":"speaker","goods":{"noun":"egg","count":2,"color":"green"},"is_negated":false}},{"place":"pier","deed":{"doer":"speaker","verb":"collect","other":"hearer","goods":{"noun":"coin","count":3,"color":"red"},"is_negated":false}}],"bag":[[{"noun":"coin"},1]],"cat_has_berth":false,"home":"green"},"place":"beach","next_turns":[["beach",4]],"journal":[{"overheard":{"place":"beach","visitor":"widow","speaker":"local","meaning":{"naming":{"noun":"shell","count":1}}}},{"overheard":{"place":"beach","visitor":"sailor","speaker":"local","meaning":{"naming":{"noun":"shell","count":1,"color":"red"}}}},{"overheard":{"place":"beach","visitor":"priest","speaker":"local","meaning":{"naming":{"noun":"shell","count":2}}}},{"overheard":{"place":"beach","visitor":"poet","speaker":"local","meaning":{"naming":{"noun":"shell","count":3,"color":"green"}}}},{"tried":{"place":"beach","words":[{"stem":{"number":3},"endings":[]}],"reaction":{"confused":"nonsense"}}}],"met":[{"stem":{"noun":"shell"}},{"stem":{"color":"red"}},{"ending":{"class":"moon"}},{"stem":{"number":2}},{"stem":{"number":3}},{"stem":{"color":"green"}}],"guesses":[],"notes":""}