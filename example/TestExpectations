crbug.com/101 [ Mac ] dom/focus.html [ Failure ]
crbug.com/102 [ Debug ] dom/focus.html [ Timeout ]
crbug.com/103 [ Win ] dom/range.html [ Failure ]
crbug.com/104 [ Debug ] dom/range.html [ Timeout ]  # No machine is Win and Debug.
crbug.com/105 dom/mutation-events.html [ Crash ]
crbug.com/106 css/ [ Failure Pass ]
crbug.com/107 [ Linux ] css/grid.html [ Pass Failure ]
crbug.com/108 [ Win7 ] css/flexbox.html [ Crash ]
crbug.com/109 [ Posix ] media/ [ Skip ]
crbug.com/110 [ Win ] media/seek.html [ Skip ]
