101 galvanized coupling: iron three_eighths female to iron three_eighths female
102 galvanized coupling: iron half female to iron half female
103 galvanized coupling: iron three_quarters female to iron three_quarters female
104 galvanized coupling: iron one female to iron one female
111 galvanized nipple: iron three_eighths male to iron three_eighths male
112 galvanized nipple: iron half male to iron half male
113 galvanized nipple: iron three_quarters male to iron three_quarters male
114 galvanized nipple: iron one male to iron one male
121 galvanized reducer: iron half female to iron three_eighths female
122 galvanized reducer: iron three_quarters female to iron three_eighths female
123 galvanized reducer: iron three_quarters female to iron half female
124 galvanized reducer: iron one female to iron three_eighths female
125 galvanized reducer: iron one female to iron half female
126 galvanized reducer: iron one female to iron three_quarters female
131 galvanized elbow: iron three_eighths female to iron three_eighths female
132 galvanized elbow: iron half female to iron half female
133 galvanized elbow: iron three_quarters female to iron three_quarters female
134 galvanized elbow: iron one female to iron one female
141 galvanized elbow: iron three_eighths female to iron three_eighths male
142 galvanized elbow: iron half female to iron half male
143 galvanized elbow: iron three_quarters female to iron three_quarters male
144 galvanized elbow: iron one female to iron one male
151 galvanized union: iron three_eighths female to iron three_eighths female
152 galvanized union: iron half female to iron half female
153 galvanized union: iron three_quarters female to iron three_quarters female
154 galvanized union: iron one female to iron one female
201 brass coupling: iron three_eighths female to iron three_eighths female
202 brass coupling: iron half female to iron half female
203 brass coupling: iron three_quarters female to iron three_quarters female
204 brass coupling: iron one female to iron one female
211 brass nipple: iron three_eighths male to iron three_eighths male
212 brass nipple: iron half male to iron half male
213 brass nipple: iron three_quarters male to iron three_quarters male
214 brass nipple: iron one male to iron one male
221 brass adapter: iron three_eighths female to iron three_eighths male
222 brass adapter: iron half female to iron half male
223 brass adapter: iron three_quarters female to iron three_quarters male
224 brass adapter: iron one female to iron one male
231 brass reducer: iron half male to iron three_eighths female
232 brass reducer: iron three_quarters male to iron three_eighths female
233 brass reducer: iron three_quarters male to iron half female
234 brass reducer: iron one male to iron three_eighths female
235 brass reducer: iron one male to iron half female
236 brass reducer: iron one male to iron three_quarters female
241 brass reducer: iron half female to iron three_eighths male
242 brass reducer: iron three_quarters female to iron three_eighths male
243 brass reducer: iron three_quarters female to iron half male
244 brass reducer: iron one female to iron three_eighths male
245 brass reducer: iron one female to iron half male
246 brass reducer: iron one female to iron three_quarters male
251 brass reducer: iron half male to iron three_eighths male
252 brass reducer: iron three_quarters male to iron three_eighths male
253 brass reducer: iron three_quarters male to iron half male
254 brass reducer: iron one male to iron three_eighths male
255 brass reducer: iron one male to iron half male
256 brass reducer: iron one male to iron three_quarters male
301 copper coupling: copper three_eighths female to copper three_eighths female
302 copper coupling: copper half female to copper half female
303 copper coupling: copper three_quarters female to copper three_quarters female
304 copper coupling: copper one female to copper one female
311 copper nipple: copper three_eighths male to copper three_eighths male
312 copper nipple: copper half male to copper half male
313 copper nipple: copper three_quarters male to copper three_quarters male
314 copper nipple: copper one male to copper one male
321 copper reducer: copper half female to copper three_eighths female
322 copper reducer: copper three_quarters female to copper three_eighths female
323 copper reducer: copper three_quarters female to copper half female
324 copper reducer: copper one female to copper three_eighths female
325 copper reducer: copper one female to copper half female
326 copper reducer: copper one female to copper three_quarters female
331 copper reducer: copper half male to copper three_eighths female
332 copper reducer: copper three_quarters male to copper three_eighths female
333 copper reducer: copper three_quarters male to copper half female
334 copper reducer: copper one male to copper three_eighths female
335 copper reducer: copper one male to copper half female
336 copper reducer: copper one male to copper three_quarters female
341 copper elbow: copper three_eighths female to copper three_eighths female
342 copper elbow: copper half female to copper half female
343 copper elbow: copper three_quarters female to copper three_quarters female
344 copper elbow: copper one female to copper one female
351 copper elbow: copper three_eighths female to copper three_eighths male
352 copper elbow: copper half female to copper half male
353 copper elbow: copper three_quarters female to copper three_quarters male
354 copper elbow: copper one female to copper one male
361 copper adapter: copper three_eighths female to iron three_eighths male
362 copper adapter: copper three_eighths female to iron half male
363 copper adapter: copper half female to iron half male
364 copper adapter: copper three_quarters female to iron half male
365 copper adapter: copper three_quarters female to iron three_quarters male
366 copper adapter: copper one female to iron half male
367 copper adapter: copper one female to iron one male
371 copper adapter: copper three_eighths female to iron three_eighths female
372 copper adapter: copper half female to iron half female
373 copper adapter: copper three_quarters female to iron three_quarters female
374 copper adapter: copper one female to iron one female
381 copper adapter: copper three_eighths male to iron three_eighths female
382 copper adapter: copper half male to iron half female
383 copper adapter: copper three_quarters male to iron three_quarters female
384 copper adapter: copper one male to iron one female
391 brass elbow: copper three_eighths female to iron three_eighths female
392 brass elbow: copper half female to iron half female
393 brass elbow: copper three_quarters female to iron three_quarters female
394 brass elbow: copper one female to iron one female
401 brass union: copper three_eighths female to iron three_eighths female
402 brass union: copper half female to iron half female
403 brass union: copper three_quarters female to iron three_quarters female
404 brass union: copper one female to iron one female
501 brass union: compression three_eighths male to compression three_eighths male
502 brass union: compression half male to compression half male
511 brass adapter: compression three_eighths male to iron three_eighths male
512 brass adapter: compression three_eighths male to iron half male
513 brass adapter: compression half male to iron half male
521 brass adapter: compression three_eighths male to copper three_eighths female
522 brass adapter: compression half male to copper half female
531 brass adapter: compression three_eighths female to iron three_eighths male
532 brass adapter: compression three_eighths female to iron half male
533 brass adapter: compression half female to iron half male
541 brass nipple: flare three_eighths male to flare three_eighths male
542 brass nipple: flare half male to flare half male
551 brass adapter: flare three_eighths male to iron three_eighths male
552 brass adapter: flare three_eighths male to iron half male
553 brass adapter: flare half male to iron half male
561 brass adapter: flare three_eighths female to iron three_eighths female
562 brass adapter: flare three_eighths female to iron half female
563 brass adapter: flare half female to iron half female
601 brass coupling: british half female to british half female
602 brass coupling: british three_quarters female to british three_quarters female
611 brass nipple: british half male to british half male
612 brass nipple: british three_quarters male to british three_quarters male
621 brass adapter: british half female to iron half male
622 brass adapter: british three_quarters female to iron three_quarters male
631 brass adapter: british half male to iron half female
632 brass adapter: british three_quarters male to iron three_quarters female
641 brass nipple: hose three_quarters male to iron half male
642 brass nipple: hose three_quarters male to iron three_quarters male
651 brass adapter: hose three_quarters female to iron half female
652 brass adapter: hose three_quarters female to iron three_quarters female
701 brass coupling: lead half female to lead half female
702 brass coupling: lead three_quarters female to lead three_quarters female
711 brass adapter: lead half female to iron half male
712 brass adapter: lead three_quarters female to iron three_quarters male
721 brass adapter: lead half female to copper half female
722 brass adapter: lead three_quarters female to copper three_quarters female
731 brass adapter: lead half male to iron half female
732 brass adapter: lead three_quarters male to iron three_quarters female
791 pvc nipple: pvc half male to pvc half male
792 pvc nipple: pvc three_quarters male to pvc three_quarters male
793 pvc nipple: pvc one male to pvc one male
801 pvc coupling: pvc half female to pvc half female
802 pvc coupling: pvc three_quarters female to pvc three_quarters female
803 pvc coupling: pvc one female to pvc one female
811 pvc reducer: pvc three_quarters male to pvc half female
812 pvc reducer: pvc one male to pvc half female
813 pvc reducer: pvc one male to pvc three_quarters female
821 pvc elbow: pvc half female to pvc half female
822 pvc elbow: pvc three_quarters female to pvc three_quarters female
823 pvc elbow: pvc one female to pvc one female
831 pvc adapter: pvc half female to iron half male
832 pvc adapter: pvc three_quarters female to iron three_quarters male
833 pvc adapter: pvc one female to iron one male
841 pvc adapter: pvc half male to iron half female
842 pvc adapter: pvc three_quarters male to iron three_quarters female
843 pvc adapter: pvc one male to iron one female
851 cpvc coupling: cpvc half female to cpvc half female
852 cpvc coupling: cpvc three_quarters female to cpvc three_quarters female
861 cpvc elbow: cpvc half female to cpvc half female
862 cpvc elbow: cpvc three_quarters female to cpvc three_quarters female
871 cpvc adapter: cpvc half female to iron half male
872 cpvc adapter: cpvc three_quarters female to iron three_quarters male
881 cpvc adapter: cpvc half male to iron half female
882 cpvc adapter: cpvc three_quarters male to iron three_quarters female
891 cpvc nipple: cpvc half male to cpvc half male
892 cpvc nipple: cpvc three_quarters male to cpvc three_quarters male
901 poly coupling: pex half male to pex half male
902 poly coupling: pex three_quarters male to pex three_quarters male
911 poly coupling: pex half female to pex half female
912 poly coupling: pex three_quarters female to pex three_quarters female
921 poly reducer: pex three_quarters male to pex half male
931 brass elbow: pex half male to pex half male
932 brass elbow: pex three_quarters male to pex three_quarters male
941 brass adapter: pex half male to iron half male
942 brass adapter: pex three_quarters male to iron half male
943 brass adapter: pex three_quarters male to iron three_quarters male
951 brass adapter: pex half male to iron half female
952 brass adapter: pex three_quarters male to iron three_quarters female
961 brass adapter: pex half male to copper half female
962 brass adapter: pex three_quarters male to copper three_quarters female
971 poly adapter: pex half female to iron half male
972 poly adapter: pex three_quarters female to iron three_quarters male
