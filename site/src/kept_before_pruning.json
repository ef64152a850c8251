{"grove":{"tree":{"joints":[{"at":{"x":0,"height":0},"parent":0,"state":"living","root":{"trunk":260}},{"at":{"x":-3,"height":44},"parent":0,"state":"living","root":"bare"},{"at":{"x":2,"height":88},"parent":1,"state":"living","root":"bare"},{"at":{"x":0,"height":132},"parent":2,"state":"living","root":"bare"},{"at":{"x":5,"height":176},"parent":3,"state":"living","root":"bare"},{"at":{"x":8,"height":220},"parent":4,"state":"living","root":"bare"},{"at":{"x":12,"height":264},"parent":5,"state":"living","root":"bare"},{"at":{"x":9,"height":308},"parent":6,"state":"living","root":"bare"},{"at":{"x":-15,"height":345},"parent":7,"state":"living","root":"bare"},{"at":{"x":27,"height":348},"parent":7,"state":"living","root":"bare"},{"at":{"x":-25,"height":336},"parent":7,"state":"living","root":"bare"},{"at":{"x":43,"height":336},"parent":7,"state":"living","root":"bare"},{"at":{"x":-45,"height":377},"parent":8,"state":"living","root":"bare"},{"at":{"x":58,"height":379},"parent":9,"state":"living","root":"bare"},{"at":{"x":-58,"height":365},"parent":10,"state":"living","root":"bare"},{"at":{"x":82,"height":356},"parent":11,"state":"living","root":"bare"},{"at":{"x":-78,"height":406},"parent":12,"state":"living","root":"bare"},{"at":{"x":92,"height":407},"parent":13,"state":"living","root":"bare"},{"at":{"x":-83,"height":401},"parent":14,"state":"living","root":"bare"},{"at":{"x":121,"height":376},"parent":15,"state":"living","root":{"hanging":180}},{"at":{"x":-109,"height":437},"parent":16,"state":"living","root":"bare"},{"at":{"x":112,"height":446},"parent":17,"state":"living","root":"bare"},{"at":{"x":-114,"height":432},"parent":18,"state":"living","root":"bare"},{"at":{"x":159,"height":398},"parent":19,"state":"living","root":{"trunk":174}},{"at":{"x":-145,"height":462},"parent":20,"state":"living","root":"bare"},{"at":{"x":142,"height":478},"parent":21,"state":"living","root":"bare"},{"at":{"x":-148,"height":460},"parent":22,"state":"living","root":"bare"},{"at":{"x":193,"height":426},"parent":23,"state":"living","root":"bare"},{"at":{"x":-171,"height":498},"parent":24,"state":"living","root":"bare"},{"at":{"x":175,"height":507},"parent":25,"state":"living","root":"bare"},{"at":{"x":102,"height":489},"parent":21,"state":"living","root":"bare"},{"at":{"x":-187,"height":481},"parent":26,"state":"living","root":"bare"},{"at":{"x":207,"height":538},"parent":29,"state":"living","root":"bare"},{"at":{"x":76,"height":525},"parent":30,"state":"living","root":"bare"},{"at":{"x":-203,"height":529},"parent":28,"state":"living","root":"bare"},{"at":{"x":44,"height":556},"parent":33,"state":"living","root":"bare"},{"at":{"x":231,"height":449},"parent":27,"state":"living","root":"bare"},{"at":{"x":10,"height":584},"parent":35,"state":"living","root":"bare"},{"at":{"x":240,"height":568},"parent":32,"state":"living","root":"bare"},{"at":{"x":-230,"height":491},"parent":31,"state":"living","root":"bare"},{"at":{"x":-155,"height":539},"parent":28,"state":"living","root":"bare"},{"at":{"x":-236,"height":558},"parent":34,"state":"living","root":"bare"},{"at":{"x":-23,"height":613},"parent":37,"state":"living","root":"bare"},{"at":{"x":-138,"height":580},"parent":40,"state":"living","root":"bare"},{"at":{"x":270,"height":470},"parent":36,"state":"living","root":"bare"},{"at":{"x":267,"height":603},"parent":38,"state":"living","root":"bare"},{"at":{"x":-118,"height":619},"parent":43,"state":"living","root":"bare"},{"at":{"x":312,"height":484},"parent":44,"state":"living","root":"bare"},{"at":{"x":-92,"height":654},"parent":46,"state":"living","root":"bare"},{"at":{"x":356,"height":481},"parent":47,"state":"living","root":"bare"},{"at":{"x":399,"height":472},"parent":49,"state":"living","root":"bare"},{"at":{"x":-267,"height":589},"parent":41,"state":"living","root":"bare"},{"at":{"x":443,"height":468},"parent":50,"state":"living","root":"bare"}],"holds":[{"via":0,"spare":407},{"via":0,"spare":389},{"via":1,"spare":371},{"via":2,"spare":353},{"via":3,"spare":335},{"via":4,"spare":317},{"via":5,"spare":299},{"via":6,"spare":281},{"via":7,"spare":257},{"via":7,"spare":263},{"via":7,"spare":247},{"via":7,"spare":247},{"via":8,"spare":227},{"via":9,"spare":232},{"via":10,"spare":214},{"via":19,"spare":256},{"via":12,"spare":194},{"via":13,"spare":198},{"via":14,"spare":189},{"via":23,"spare":295},{"via":16,"spare":163},{"via":17,"spare":178},{"via":18,"spare":158},{"via":23,"spare":333},{"via":20,"spare":127},{"via":21,"spare":148},{"via":22,"spare":124},{"via":23,"spare":299},{"via":24,"spare":101},{"via":25,"spare":115},{"via":21,"spare":160},{"via":26,"spare":85},{"via":29,"spare":83},{"via":30,"spare":134},{"via":28,"spare":69},{"via":33,"spare":102},{"via":27,"spare":261},{"via":35,"spare":68},{"via":32,"spare":50},{"via":31,"spare":42},{"via":28,"spare":83},{"via":34,"spare":36},{"via":37,"spare":35},{"via":40,"spare":65},{"via":36,"spare":222},{"via":38,"spare":23},{"via":43,"spare":45},{"via":44,"spare":180},{"via":46,"spare":19},{"via":47,"spare":136},{"via":49,"spare":93},{"via":41,"spare":5},{"via":50,"spare":49}]},"crown":{"shoots":[{"tip":39,"habit":"leader","heading":-1.3351952,"progress":1000,"needs":43},{"tip":51,"habit":"branch","heading":-0.79791206,"progress":896,"needs":0},{"tip":52,"habit":"leader","heading":1.6576426,"progress":128,"needs":0},{"tip":45,"habit":"branch","heading":0.6689291,"progress":1000,"needs":30},{"tip":48,"habit":"branch","heading":0.6336882,"progress":1000,"needs":30}],"seed":1,"rng":[12424498903358407144,790074544387827239,11389994631357602976,2347572661128286892]},"roots":{"hanging":[{"joint":19,"blocked_for":0}]},"histories":[{"born":0,"thirst":0},{"born":1,"thirst":0},{"born":9,"thirst":0},{"born":17,"thirst":0},{"born":25,"thirst":0},{"born":33,"thirst":0},{"born":41,"thirst":0},{"born":49,"thirst":0},{"born":53,"thirst":0},{"born":53,"thirst":0},{"born":57,"thirst":0},{"born":57,"thirst":0},{"born":61,"thirst":0},{"born":61,"thirst":0},{"born":65,"thirst":0},{"born":65,"thirst":0},{"born":69,"thirst":0},{"born":69,"thirst":0},{"born":73,"thirst":0},{"born":73,"thirst":0},{"born":77,"thirst":0},{"born":77,"thirst":0},{"born":81,"thirst":0},{"born":81,"thirst":0},{"born":86,"thirst":0},{"born":86,"thirst":0},{"born":90,"thirst":0},{"born":91,"thirst":0},{"born":95,"thirst":0},{"born":95,"thirst":0},{"born":102,"thirst":0},{"born":103,"thirst":0},{"born":105,"thirst":0},{"born":112,"thirst":0},{"born":119,"thirst":0},{"born":122,"thirst":0},{"born":130,"thirst":0},{"born":132,"thirst":0},{"born":140,"thirst":0},{"born":149,"thirst":0},{"born":154,"thirst":0},{"born":156,"thirst":0},{"born":157,"thirst":0},{"born":164,"thirst":0},{"born":165,"thirst":0},{"born":171,"thirst":0},{"born":173,"thirst":0},{"born":174,"thirst":0},{"born":182,"thirst":0},{"born":183,"thirst":0},{"born":191,"thirst":0},{"born":193,"thirst":0},{"born":199,"thirst":0}],"now":200},"viewpoint":{"x":1.5,"goal":1.5,"height":14.935123,"is_zoomed_by_hand":false},"settings":{"is_paused":false,"is_hurried":false,"has_gardener":false}}