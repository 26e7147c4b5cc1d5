6c3b0456 {"seen":{"entry":{"name":"a","version":{"size":6,"digest":"hj+BdDwxzRkbB3L5U54udx7eC2AVWLiL14v0wCYtaZg="},"modified":1700000000},"prefix":{"size":6,"digest":"hj+BdDwxzRkbB3L5U54udx7eC2AVWLiL14v0wCYtaZg="}}}
d6a34560 {"piece":{"name":"a","version":{"size":6,"digest":"hj+BdDwxzRkbB3L5U54udx7eC2AVWLiL14v0wCYtaZg="},"offset":0,"bytes":"dHJlbW9y","checksum":3002754529}}
372edc2d {"gone":"a"}
