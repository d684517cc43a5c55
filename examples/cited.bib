@article{wiles95,
  author = {Wiles, Andrew},
  title = {Modular elliptic curves and {F}ermat's last theorem},
  journal = {Ann. of Math. (2)},
  year = {1995},
}

@inproceedings{tate67,
  author = {John Tate},
  title = {$p$-divisible groups},
  editor = {T. A. Springer},
  year = {1967},
  booktitle = {Proceedings of a Conference on Local Fields},
}
