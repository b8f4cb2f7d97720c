/* Its width doesn't go by its words, so that declaring a goal moves no button under the pointer. */
.counts { flex: 1 1 13rem; line-height: 1.3 }
.counts .tally b { display: inline; margin-inline-end: 0.3rem }
.declared { font-size: 0.85rem }

/* These wrap together. Left by itself on a phone, Undo would lie where Set the goal just was. */
.buttons { display: flex; flex-wrap: wrap; gap: inherit }
