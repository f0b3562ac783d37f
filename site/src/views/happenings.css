ol { margin: 0; padding: 0; list-style: none; font-size: 0.9rem; line-height: 1.4 }

li { position: relative; margin: 0 0 0 0.3rem; padding: 0 0 0.6rem 1rem; border-left: 2px solid #e2d3b4 }
li:last-child { padding-bottom: 0; border-color: transparent }

li::before {
  content: "";
  position: absolute;
  inset: 0.3rem auto auto -6px;
  width: 10px;
  height: 10px;
  border-radius: 50%;
  background: #c9b691;
}

.hers { color: #7a4a00 }
.hers::before { background: #f0a91c; box-shadow: 0 0 0 3px #f0a91c44 }
