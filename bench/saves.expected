save the world: 1009736
load the world: 1009721
it's the same world: true
diff a thousand edits: 33886
apply them: 1012041
it's the later world: true
save the field: 8721638
load the field: 1398101
its checksum: 4cc102ca
it's the same field: true
patch an empty field into it: 1
