{
"title":"Harbor Lights",
"costs":{"splice":1,"microphone_change":1,"per_bpm":1},
"takes":[
{"name":"1","file":"vox_01.wav","microphone":"U87","tempo":92},
{"name":"2","file":"vox_02.wav","microphone":"U87","tempo":92},
{"name":"3","file":"vox_03.wav","microphone":"U87","tempo":92},
{"name":"4","file":"vox_04.wav","microphone":"U87","tempo":92},
{"name":"5","file":"vox_05.wav","microphone":"U87","tempo":92},
{"name":"6","file":"vox_06.wav","microphone":"U87","tempo":92},
{"name":"7","file":"vox_07.wav","microphone":"SM7B","tempo":92},
{"name":"8","file":"vox_08.wav","microphone":"SM7B","tempo":92},
{"name":"9","file":"vox_09.wav","microphone":"SM7B","tempo":92},
{"name":"10","file":"vox_10.wav","microphone":"SM7B","tempo":92},
{"name":"11","file":"vox_11.wav","microphone":"U87","tempo":94},
{"name":"12","file":"vox_12.wav","microphone":"U87","tempo":94}
],
"phrases":[
{"name":"Lamps along the quay","beats":8,"cells":[{"rating":6,"cue":2.4},{"rating":7,"cue":3.64},{"rating":8,"cue":4.88},{"rating":7,"cue":2.71},{"rating":5,"cue":3.95},{"rating":6,"cue":5.19},{"rating":7,"cue":3.02},{"rating":6,"cue":4.26},{},{},{"rating":6,"cue":4.57},{"rating":7,"cue":2.4}]},
{"name":"flicker in the rain","beats":8,"cells":[{"rating":5},{"rating":7},{"rating":9},{"rating":6},{"rating":6},{"rating":7},{"rating":6},{"rating":6},{},{},{"rating":7},{"rating":6}]},
{"name":"I was counting boats","beats":8,"cells":[{"rating":6},{"rating":5},{"rating":8},{"rating":8},{"rating":6},{"rating":5},{"rating":7},{"rating":7},{},{},{"rating":6},{"rating":6}]},
{"name":"till you came again","beats":8,"cells":[{"rating":4},{"rating":6},{"rating":4},{"rating":9},{"rating":7},{"rating":6},{"rating":5},{"rating":6},{},{},{"rating":7},{"rating":5}]},
{"name":"Hold the door","beats":4,"is_held":true,"cells":[{"rating":5},{"rating":6},{"rating":5},{"rating":8},{"rating":7},{"rating":7},{"rating":6},{"rating":6},{},{},{"rating":5},{"rating":6}]},
{"name":"for me","beats":4,"cells":[{"rating":5},{"rating":5},{"rating":6},{"rating":7},{"rating":9},{"rating":6},{"rating":7},{"rating":5},{},{},{"rating":6},{"rating":6}]},
{"name":"Harbor lights","beats":8,"is_held":true,"cells":[{"rating":5},{"rating":6},{"rating":6},{"rating":6},{"rating":7},{"rating":7},{"rating":8},{"rating":7},{"rating":9,"cue":5.5},{"rating":8,"cue":3.33},{"rating":7},{"rating":7}]},
{"name":"burning low","beats":8,"cells":[{"rating":4},{"rating":5},{"rating":6},{"rating":5},{"rating":6},{"rating":8},{"rating":7},{"rating":7},{"rating":9},{"rating":7},{"rating":6},{"rating":7}]},
{"name":"call me home","beats":8,"cells":[{"rating":3},{"rating":4},{"rating":4},{"rating":5},{"rating":4},{"rating":5},{"rating":5},{"rating":4},{"rating":5},{"rating":5},{"rating":4},{"rating":3}]},
{"name":"before I go","beats":8,"cells":[{"rating":6},{"rating":6},{"rating":7},{"rating":6},{"rating":7},{"rating":6},{"rating":7},{"rating":8},{"rating":8},{"rating":9},{"rating":7},{"rating":7}]},
{"name":"Salt on every word","beats":8,"cells":[{"rating":6},{"rating":7},{"rating":6},{"rating":7},{"rating":8},{"rating":7},{"rating":6},{"rating":7},{},{},{"rating":9},{"rating":6}]},
{"name":"maps I never read","beats":8,"cells":[{"rating":5},{"rating":6},{"rating":7},{"rating":6},{"rating":8},{"rating":7},{"rating":7},{"rating":6},{},{},{"rating":8},{"rating":7}]},
{"name":"all the things I heard","beats":8,"cells":[{},{"rating":6},{"rating":6},{"rating":7},{"rating":9},{"rating":8},{"rating":7},{"rating":6},{},{},{"rating":5},{"rating":7}]},
{"name":"and never said","beats":8,"pin":11,"cells":[{},{"rating":7},{"rating":5},{"rating":6},{"rating":7},{"rating":6},{"rating":8},{"rating":6},{},{},{"rating":6},{"rating":7}]},
{"name":"Harbor lights (last)","beats":8,"is_held":true,"cells":[{},{"rating":5},{"rating":6},{"rating":6},{"rating":7},{"rating":7},{"rating":7},{"rating":8},{},{},{"rating":7},{"rating":9}]},
{"name":"call me home (last)","beats":12,"cells":[{},{"rating":4},{"rating":5},{"rating":6},{"rating":6},{"rating":7},{"rating":6},{"rating":7},{},{},{"rating":6},{"rating":8}]}
]
}
