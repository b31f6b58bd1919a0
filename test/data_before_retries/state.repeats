™טִ3±xּßְ'ֵD23³KfטÊ³‘L>ׂgֽwװנצ