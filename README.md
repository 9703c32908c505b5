# pagepress
Compresses pointer-filled memory pages against a tiny dictionary of recent words.
