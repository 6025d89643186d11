.lookout { position: relative; height: 100%; overflow: hidden; container-type: size; background: #03070d }

/* The whole valley just fits the frame. */
.picture { position: relative; width: min(100cqw, 100cqh * 16 / 11); aspect-ratio: 16 / 11 }
.camps { position: absolute; inset: 0; width: 100%; height: 100% }
