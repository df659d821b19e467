{"number":170,"grammar":{"order":"verb_doer_other","goods_at":2,"number_leads":true,"color_leads":false,"has_plural":true,"marks_other":true,"verb_agrees":false,"color_agrees":false,"moon_nouns":["coin","lamp","egg"],"has_questions":true},"lexicon":{"spellings":[[{"ending":"negative"},"-nu"],[{"ending":"plural"},"-wo"],[{"ending":"other"},"-na"],[{"ending":{"doer":"speaker"}},"-gi"],[{"stem":{"person":"speaker"}},"won"],[{"ending":{"doer":"hearer"}},"-yi"],[{"stem":{"person":"hearer"}},"sun"],[{"ending":{"doer":"cat"}},"-zo"],[{"stem":{"person":"cat"}},"lim"],[{"ending":{"class":"sun"}},"-li"],[{"ending":{"class":"moon"}},"-wa"],[{"stem":{"verb":"give"}},"den"],[{"stem":{"verb":"collect"}},"neso"],[{"stem":{"verb":"show"}},"zen"],[{"stem":{"verb":"cook"}},"gawu"],[{"stem":{"verb":"lodge"}},"kaso"],[{"stem":{"verb":"ferry"}},"lebe"],[{"stem":{"noun":"shell"}},"nigu"],[{"stem":{"noun":"fish"}},"sin"],[{"stem":{"noun":"egg"}},"wezo"],[{"stem":{"noun":"lamp"}},"nudi"],[{"stem":{"noun":"coin"}},"dano"],[{"stem":{"noun":"bed"}},"nam"],[{"stem":{"noun":"ship"}},"luwi"],[{"stem":{"color":"red"}},"wiwu"],[{"stem":{"color":"green"}},"dide"],[{"stem":{"color":"blue"}},"maki"],[{"stem":{"number":2}},"misa"],[{"stem":{"number":3}},"noyu"],[{"stem":{"number":4}},"gozi"],[{"stem":{"question":"what"}},"kina"],[{"stem":{"question":"how_many"}},"guwa"],[{"stem":{"question":"what_color"}},"bum"]]},"town":{"scenes":[{"place":"beach","visitor":"poet","speaker":"local","meaning":{"naming":{"noun":"shell","count":1}}},{"place":"beach","visitor":"widow","speaker":"local","meaning":{"naming":{"noun":"shell","count":1,"color":"red"}}},{"place":"beach","visitor":"widow","speaker":"local","meaning":{"naming":{"noun":"shell","count":2}}},{"place":"beach","visitor":"sailor","speaker":"local","meaning":{"naming":{"noun":"shell","count":4,"color":"blue"}}},{"place":"beach","visitor":"widow","speaker":"visitor","meaning":{"deed":{"doer":"hearer","verb":"give","other":"speaker","goods":{"noun":"shell","count":4,"color":"green"},"is_negated":false}}},{"place":"beach","visitor":"priest","speaker":"local","meaning":{"deed":{"doer":"speaker","verb":"give","other":"cat","goods":{"noun":"shell","count":3},"is_negated":false}}},{"place":"beach","visitor":"porter","speaker":"visitor","meaning":{"deed":{"doer":"hearer","verb":"show","other":"cat","goods":{"noun":"shell","count":4},"is_negated":false}}},{"place":"fish_stall","visitor":"poet","speaker":"local","meaning":{"naming":{"noun":"fish","count":4,"color":"blue"}}},{"place":"fish_stall","visitor":"priest","speaker":"local","meaning":{"deed":{"doer":"speaker","verb":"give","other":"hearer","goods":{"noun":"fish","count":3},"is_negated":false}}},{"place":"fish_stall","visitor":"soldier","speaker":"visitor","meaning":{"deed":{"doer":"speaker","verb":"give","other":"hearer","goods":{"noun":"shell","count":3},"is_negated":false}}},{"place":"fish_stall","visitor":"widow","speaker":"local","meaning":{"deed":{"doer":"speaker","verb":"collect","other":"hearer","goods":{"noun":"coin","count":4},"is_negated":true}}},{"place":"fish_stall","visitor":"sailor","speaker":"local","meaning":{"deed":{"doer":"cat","verb":"collect","other":"speaker","goods":{"noun":"fish","count":3,"color":"blue"},"is_negated":false}}},{"place":"fish_stall","visitor":"sailor","speaker":"visitor","meaning":{"deed":{"doer":"hearer","verb":"give","other":"speaker","goods":{"noun":"fish","count":1,"color":"green"},"is_negated":false}}},{"place":"cookshop","visitor":"poet","speaker":"local","meaning":{"naming":{"noun":"egg","count":2,"color":"green"}}},{"place":"cookshop","visitor":"porter","speaker":"local","meaning":{"deed":{"doer":"speaker","verb":"collect","other":"hearer","goods":{"noun":"fish","count":1},"is_negated":false}}},{"place":"cookshop","visitor":"sailor","speaker":"local","meaning":{"deed":{"doer":"speaker","verb":"cook","other":"hearer","goods":{"noun":"egg","count":3},"is_negated":false}}},{"place":"cookshop","visitor":"porter","speaker":"visitor","meaning":{"deed":{"doer":"hearer","verb":"cook","other":"cat","goods":{"noun":"fish","count":1,"color":"red"},"is_negated":false}}},{"place":"cookshop","visitor":"priest","speaker":"local","meaning":{"deed":{"doer":"speaker","verb":"cook","other":"cat","goods":{"noun":"egg","count":1,"color":"green"},"is_negated":true}}},{"place":"lamp_shop","visitor":"widow","speaker":"local","meaning":{"naming":{"noun":"lamp","count":4,"color":"green"}}},{"place":"lamp_shop","visitor":"soldier","speaker":"visitor","meaning":{"deed":{"doer":"hearer","verb":"show","other":"speaker","goods":{"noun":"lamp","count":4,"color":"red"},"is_negated":false}}},{"place":"lamp_shop","visitor":"porter","speaker":"local","meaning":{"deed":{"doer":"speaker","verb":"give","other":"hearer","goods":{"noun":"lamp","count":4,"color":"green"},"is_negated":true}}},{"place":"lamp_shop","visitor":"priest","speaker":"local","meaning":{"deed":{"doer":"speaker","verb":"give","other":"cat","goods":{"noun":"fish","count":1},"is_negated":false}}},{"place":"lamp_shop","visitor":"priest","speaker":"visitor","meaning":{"deed":{"doer":"cat","verb":"show","other":"hearer","goods":{"noun":"shell","count":2,"color":"red"},"is_negated":false}}},{"place":"inn","visitor":"sailor","speaker":"local","meaning":{"naming":{"noun":"bed","count":2,"color":"blue"}}},{"place":"inn","visitor":"sailor","speaker":"visitor","meaning":{"deed":{"doer":"speaker","verb":"give","other":"hearer","goods":{"noun":"lamp","count":4},"is_negated":false}}},{"place":"inn","visitor":"porter","speaker":"local","meaning":{"deed":{"doer":"speaker","verb":"lodge","other":"hearer","goods":{"noun":"bed","count":1,"color":"blue"},"is_negated":false}}},{"place":"inn","visitor":"widow","speaker":"visitor","meaning":{"deed":{"doer":"speaker","verb":"lodge","other":"cat","goods":{"noun":"bed","count":1,"color":"blue"},"is_negated":false}}},{"place":"inn","visitor":"porter","speaker":"local","meaning":{"deed":{"doer":"speaker","verb":"lodge","other":"cat","goods":{"noun":"bed","count":1,"color":"red"},"is_negated":true}}},{"place":"bank","visitor":"poet","speaker":"local","meaning":{"naming":{"noun":"coin","count":3,"color":"green"}}},{"place":"bank","visitor":"porter","speaker":"visitor","meaning":{"deed":{"doer":"speaker","verb":"show","other":"hearer","goods":{"noun":"egg","count":4,"color":"blue"},"is_negated":false}}},{"place":"bank","visitor":"sailor","speaker":"visitor","meaning":{"deed":{"doer":"speaker","verb":"collect","other":"hearer","goods":{"noun":"coin","count":3,"color":"red"},"is_negated":false}}},{"place":"bank","visitor":"poet","speaker":"local","meaning":{"deed":{"doer":"cat","verb":"collect","other":"hearer","goods":{"noun":"coin","count":1,"color":"red"},"is_negated":false}}},{"place":"bank","visitor":"priest","speaker":"visitor","meaning":{"deed":{"doer":"cat","verb":"give","other":"speaker","goods":{"noun":"coin","count":1},"is_negated":true}}},{"place":"pier","visitor":"poet","speaker":"local","meaning":{"naming":{"noun":"ship","count":2,"color":"red"}}},{"place":"pier","visitor":"sailor","speaker":"visitor","meaning":{"deed":{"doer":"hearer","verb":"collect","other":"speaker","goods":{"noun":"coin","count":4,"color":"red"},"is_negated":false}}},{"place":"pier","visitor":"widow","speaker":"local","meaning":{"deed":{"doer":"speaker","verb":"ferry","other":"hearer","goods":{"noun":"ship","count":1,"color":"red"},"is_negated":false}}},{"place":"pier","visitor":"priest","speaker":"local","meaning":{"deed":{"doer":"speaker","verb":"ferry","other":"hearer","goods":{"noun":"ship","count":1,"color":"green"},"is_negated":true}}},{"place":"pier","visitor":"porter","speaker":"local","meaning":{"deed":{"doer":"speaker","verb":"ferry","other":"cat","goods":{"noun":"ship","count":1,"color":"green"},"is_negated":false}}},{"place":"beach","visitor":"widow","speaker":"local","meaning":{"deed":{"doer":"speaker","verb":"show","other":"hearer","goods":{"noun":"shell","count":4,"color":"blue"},"is_negated":false}},"query":"what"},{"place":"beach","visitor":"poet","speaker":"visitor","meaning":{"deed":{"doer":"hearer","verb":"give","other":"speaker","goods":{"noun":"shell","count":3},"is_negated":false}},"query":"how_many"},{"place":"fish_stall","visitor":"soldier","speaker":"visitor","meaning":{"deed":{"doer":"hearer","verb":"give","other":"speaker","goods":{"noun":"fish","count":1},"is_negated":false}},"query":"what"},{"place":"fish_stall","visitor":"sailor","speaker":"local","meaning":{"deed":{"doer":"speaker","verb":"give","other":"cat","goods":{"noun":"fish","count":4,"color":"blue"},"is_negated":false}},"query":"what_color"},{"place":"lamp_shop","visitor":"sailor","speaker":"local","meaning":{"deed":{"doer":"speaker","verb":"give","other":"hearer","goods":{"noun":"lamp","count":4,"color":"blue"},"is_negated":false}},"query":"how_many"},{"place":"inn","visitor":"porter","speaker":"local","meaning":{"deed":{"doer":"speaker","verb":"lodge","other":"hearer","goods":{"noun":"bed","count":1,"color":"blue"},"is_negated":false}},"query":"what_color"}],"errands":[{"place":"fish_stall","deed":{"doer":"hearer","verb":"give","other":"speaker","goods":{"noun":"shell","count":4,"color":"red"},"is_negated":false},"kind":"plain"},{"place":"cookshop","deed":{"doer":"hearer","verb":"give","other":"speaker","goods":{"noun":"fish","count":2,"color":"green"},"is_negated":false},"kind":"plain"},{"place":"lamp_shop","deed":{"doer":"hearer","verb":"give","other":"cat","goods":{"noun":"fish","count":4,"color":"green"},"is_negated":false},"kind":"secret"},{"place":"inn","deed":{"doer":"hearer","verb":"give","other":"speaker","goods":{"noun":"lamp","count":3,"color":"red"},"is_negated":false},"kind":"plain"},{"place":"inn","deed":{"doer":"hearer","verb":"lodge","other":"cat","goods":{"noun":"bed","count":1,"color":"red"},"is_negated":true},"kind":"plain"},{"place":"bank","deed":{"doer":"hearer","verb":"show","other":"speaker","goods":{"noun":"egg","count":3,"color":"blue"},"is_negated":false},"kind":"secret"},{"place":"pier","deed":{"doer":"speaker","verb":"collect","other":"hearer","goods":{"noun":"coin","count":4,"color":"blue"},"is_negated":false},"kind":"plain"},{"place":"cookshop","deed":{"doer":"speaker","verb":"show","other":"hearer","goods":{"noun":"lamp","count":2,"color":"green"},"is_negated":false},"kind":{"question":"what"}},{"place":"pier","deed":{"doer":"speaker","verb":"show","other":"hearer","goods":{"noun":"shell","count":4,"color":"blue"},"is_negated":false},"kind":{"question":"how_many"}},{"place":"inn","deed":{"doer":"speaker","verb":"show","other":"hearer","goods":{"noun":"coin","count":2,"color":"green"},"is_negated":false},"kind":{"question":"what_color"}}],"home":"green"},"progress":{"need":"supper","errands":[{"place":"fish_stall","deed":{"doer":"hearer","verb":"give","other":"speaker","goods":{"noun":"shell","count":4,"color":"red"},"is_negated":false},"kind":"plain"},{"place":"cookshop","deed":{"doer":"hearer","verb":"give","other":"speaker","goods":{"noun":"fish","count":2,"color":"green"},"is_negated":false},"kind":"plain"},{"place":"lamp_shop","deed":{"doer":"hearer","verb":"give","other":"cat","goods":{"noun":"fish","count":4,"color":"green"},"is_negated":false},"kind":"secret"},{"place":"inn","deed":{"doer":"hearer","verb":"give","other":"speaker","goods":{"noun":"lamp","count":3,"color":"red"},"is_negated":false},"kind":"plain"},{"place":"inn","deed":{"doer":"hearer","verb":"lodge","other":"cat","goods":{"noun":"bed","count":1,"color":"red"},"is_negated":true},"kind":"plain"},{"place":"bank","deed":{"doer":"hearer","verb":"show","other":"speaker","goods":{"noun":"egg","count":3,"color":"blue"},"is_negated":false},"kind":"secret"},{"place":"pier","deed":{"doer":"speaker","verb":"collect","other":"hearer","goods":{"noun":"coin","count":4,"color":"blue"},"is_negated":false},"kind":"plain"},{"place":"cookshop","deed":{"doer":"speaker","verb":"show","other":"hearer","goods":{"noun":"lamp","count":2,"color":"green"},"is_negated":false},"kind":{"question":"what"}},{"place":"pier","deed":{"doer":"speaker","verb":"show","other":"hearer","goods":{"noun":"shell","count":4,"color":"blue"},"is_negated":false},"kind":{"question":"how_many"}},{"place":"inn","deed":{"doer":"speaker","verb":"show","other":"hearer","goods":{"noun":"coin","count":2,"color":"green"},"is_negated":false},"kind":{"question":"what_color"}}],"bag":[[{"noun":"coin"},1]],"cat_has_berth":false,"home":"green"},"place":"beach","next_turns":[["beach",1]],"journal":[{"overheard":{"place":"beach","visitor":"poet","speaker":"local","meaning":{"naming":{"noun":"shell","count":1}}}}],"met":[{"stem":{"noun":"shell"}}],"guesses":[[{"stem":{"noun":"shell"}},"shell"]],"notes":""}