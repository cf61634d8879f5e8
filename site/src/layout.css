.own-name { max-width: 14vw; overflow: hidden; text-overflow: ellipsis; white-space: nowrap }
