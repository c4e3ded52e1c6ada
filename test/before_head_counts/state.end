
2227198819 18186 27 2 5828
